// The map as the page shows it. That may have a tried price or a dragged town, so it's never saved.
import viewport
import ../drawing/labels { marker_scale_for }
import ../drawing/roads { roads_of }
import ../rules/links { Town }
import ../rules/network { Network, Spot }
import ./own_map
import ./trial

// The network that the methods solve, which has any tried price in place of the real one.
pub live as_tried = match trial.current {
  some(tried) => own_map.network.with_price(tried.link, tried.price)
  none => own_map.network
}

pub live offered = @as_tried.links
pub live towns = own_map.network.towns()

// The network as it would be if the town that's being dragged were let go.
pub var preview: Network? = none

pub live as_drawn = @preview else @as_tried
pub live marker_scale = marker_scale_for(viewport.width, viewport.height)
pub live all_roads = roads_of(@as_drawn, marker_scale: @marker_scale)

// A town that's dragged onto another stays at the last spot that had room.
pub fn preview_move(town: Town, spot: Spot) {
  trial.end()
  var moved = copy own_map.network
  moved.place(town, spot) catch _ { return }
  @preview = moved
}

pub fn cancel_move() { @preview = none }
