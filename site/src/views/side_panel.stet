// The panel below the methods' tabs. During a run it has what the method keeps track of: a sorted
// list, a priority queue or merging groups.
import icons { Icon }
import widgets/tabs
import ../drawing/scene { Scene }
import ../rules/links { Link, Town, has_ticks, letter }
import ../state/board
import ../state/player
import ./range_table { RangeTable }
import ./star { Star, star }

const row_pixels = 30

pub view SidePanel() {
  <tabs.Panel id="methods" class="side-panel">
    match player.method {
      _ if player.is_finished and not board.offered.is_empty() => <RangeTable/>
      :kruskal => <SortedList scene={player.step_scene}/>
      :prim => <PriorityQueue scene={player.step_scene}/>
      :boruvka => <MergingGroups scene={player.step_scene}/>
    }
  </tabs.Panel>
}

view SortedList(scene: Scene) {
  // The list scrolls itself, since scrolling a row into view would move the whole page on a phone.
  task follow_the_step {
    restart on player.position

    Window.scroll("sorted", 0, max(player.position - 5, 0) * row_pixels)
  }

  <hgroup>
    <h2>"Sorted list"</h2>
    if has_ticks(board.offered) {
      <p>
        "Links that must be built ({star}) come first. After that it's by price, with ties in alphabetical order."
      </p>
    } else {
      <p>"Cheapest first, with ties in alphabetical order."</p>
    }
  </hgroup>
  <ol id="sorted" class="entries">
    for link in player.run[0].waiting key link.name() {
      verdict = scene.verdict(link)
      <Entry
        link={link}
        scene={scene}
        note={if verdict is :undecided { "" } else { verdict.name }}
      />
    }
  </ol>
}

view PriorityQueue(scene: Scene) {
  <hgroup>
    <h2>"Priority queue"</h2>
    <p>
      "A link joins it when the tree reaches one end."
      if has_ticks(board.offered) { " Those that must be built ({star}) go to the front." }
    </p>
  </hgroup>
  if scene.subject is some(link) {
    <ul class="entries taken" aria-label="Just taken from the queue">
      <Entry link={link} scene={scene} note={scene.verdict(link).name}/>
    </ul>
  }

  before = player.run[max(player.position - 1, 0)].waiting

  <ol id="queue" class="entries">
    for link in player.step.waiting key link.name() {
      note = if scene.forest.would_loop(link) {
        "both ends in"
      } else if before.has(link) {
        ""
      } else {
        "new"
      }
      <Entry link={link} scene={scene} note={note}/>
    }
  </ol>
  if player.step.waiting.is_empty() { <p class="nothing">"The queue is empty."</p> }
}

view Entry(link: Link, scene: Scene, note: Str) {
  dearest = board.offered.map(it => it.price).max() else 0

  <li
    class="entry {scene.verdict(link).name}"
    class.current={scene.subject == link}
    style.height="{row_pixels}px"
  >
    <span class="name">{link.name()}<Star link={link}/></span>
    <b>"{link.price}"</b>
    <span class="bar" style.width="{100 * link.price / max(dearest, 1)}%"></span>
    <small>{note}</small>
  </li>
}

view MergingGroups(scene: Scene) {
  leaders = scene.forest.leaders_among(board.towns)
  wanted = if has_ticks(board.offered) {
    "a link out that must be built ({star}), or else its cheapest"
  } else {
    "its cheapest link out"
  }

  <hgroup>
    <h2>"Merging groups"</h2>
    <p>"{leaders.size.with_noun("group", "groups")} now. In a round, each picks {wanted}."</p>
  </hgroup>
  <ul class="entries">
    for leader in leaders { <Group leader={leader} scene={scene}/> }
  </ul>
}

view Group(leader: Town, scene: Scene) {
  hue = scene.hue_of(leader)

  <li class="group" class.colored={hue is not none} style.--hue={hue else 0}>
    <span class="members">
      for town in scene.forest.group_of(leader) { <b>{letter(town)}</b> }
    </span>
    if scene.picks.first_where(it => scene.forest.are_joined(it.town, leader)) is some(pick) {
      <span class="choice">
        <Icon name={icons.arrow_right}/>
        "{pick.link.name()} at {pick.link.price}"
        <Star link={pick.link}/>
      </span>
    }
  </li>
}
