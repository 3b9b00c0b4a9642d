import ../drawing/land
import ../drawing/points { Point, path_through }
import ../drawing/roads { Road, roads_of }
import ../drawing/scene { Scene }
import ../rules/links { Town, letter }
import ../rules/network { map_height, map_width }
import ../state/board
import ../state/player
import ./terrain { Terrain }

pub view NetworkMap() {
  live territories = land.territories(board.network, player.answer)
  live all_roads = roads_of(board.network)
  live shown = player.moment

  <svg id="map" viewBox="0 0 {map_width} {map_height}" role="group" aria-label="Map of the network">
    <Terrain territories={@territories} shown={@shown}/>
    if @shown.reason is some(:loop_through(route)) {
      corners = route.stops.map(town => Point.at(board.network.spot(town)))
      <path class="loop" d="{path_through(corners)}Z"/>
    }
    for road in @all_roads key road.link.name() { <RoadLine road={road} shown={@shown}/> }
    for road in @all_roads key road.link.name() { <PriceTag road={road} shown={@shown}/> }
    for town in board.towns {
      <TownMarker town={town} at={Point.at(board.network.spot(town))} shown={@shown}/>
    }
  </svg>
}

view RoadLine(road: Road, shown: Scene) {
  link = road.link

  <g class="road {shown.verdict(link).name} as-{shown.role(link).name}">
    <path class="line" d={path_through([road.from, road.to])}/>
  </g>
}

view PriceTag(road: Road, shown: Scene) {
  link = road.link
  half_width = 8 + 5 * "{link.price}".size

  <g
    class="tag {shown.verdict(link).name} as-{shown.role(link).name}"
    transform="translate({road.label.x} {road.label.y})"
    data-link={link.name()}
  >
    <rect x={-half_width} y="-12" width={2 * half_width} height="24" rx="8"/>
    <text>"{link.price}"</text>
  </g>
}

view TownMarker(town: Town, at: Point, shown: Scene) {
  <g
    class="town"
    class.inside={shown.reason is some(:divide(divide)) and divide.has(town)}
    class.looping={shown.reason is some(:loop_through(route)) and route.stops.has(town)}
    transform="translate({at.x} {at.y})"
  >
    <circle r="19"/>
    <text>{letter(town)}</text>
  </g>
}
