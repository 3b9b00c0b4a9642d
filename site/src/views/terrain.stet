import ../drawing/land { Territory, border }
import ../drawing/points { path_through }
import ../drawing/roads { Road }
import ../drawing/scene { Scene }

pub view Terrain(territories: [Territory], all_roads: [Road], scene: Scene) {
  live coast = territories.map(territory => territory.outline()).join("")

  <g class="terrain" aria-hidden="true">
    <path class="shallows" d={@coast}/>
    <path class="surf" d={@coast}/>
    <path class="beach" d={@coast}/>
    for territory in territories {
      hue = scene.hue_of(territory.town)
      <path
        class="territory"
        class.grouped={hue is not none}
        class.outside={scene.reason is some(:divide(divide)) and not divide.has(territory.town)}
        style.--hue={hue else 0}
        d={territory.outline()}
      />
    }
    if scene.reason is some(:divide(divide)) {
      inside = territories.filter(territory => divide.has(territory.town))
      line = border(territories, divide, all_roads).map(side => path_through(side.points)).join("")
      <pattern
        id="hatching"
        width="9"
        height="9"
        patternUnits="userSpaceOnUse"
        patternTransform="rotate(40)"
      >
        <rect width="2" height="9"/>
      </pattern>
      <path
        class="hatched"
        fill="url(#hatching)"
        d={inside.map(territory => territory.outline()).join("")}
      />
      <path class="border-glow" d={line}/>
      <path class="border" d={line}/>
    }
  </g>
}
