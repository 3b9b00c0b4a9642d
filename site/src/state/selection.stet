// The town or link that's selected.
import ../rules/links { Link, Town }
import ./board
import ./own_map
import ./trial
import ./typed_price

pub type Selection = town(Town) | link(Town, Town)

pub var current: Selection? = none

// This has any tried price in place of its real one.
pub live link: Link? = match @current {
  some(:link(a, b)) => board.as_tried.link_between(a, b)
  else => none
}

pub live town: Town? = match @current {
  some(:town(town)) if own_map.network.has(town) => town
  else => none
}

pub live is_empty = @link is none and @town is none

pub fn select(wanted: Selection?) {
  @current = wanted
  typed_price.forget_origin()
  if @link?.name() != trial.current?.link.name() { trial.end() }
}

pub fn clear() { select(none) }
