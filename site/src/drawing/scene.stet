// What the map shows at one moment.
import ../rules/divides { Divide }
import ../rules/forest { Forest }
import ../rules/links { Link, Town, cheapest_first }
import ../rules/loops { is_loop_for, loop_closed_by }
import ../rules/ranges { Range, is_range_of }
import ../rules/routes { Route }
import ../rules/steps { Pick, Step }

pub type Verdict = undecided | accepted | rejected

// The part that a link plays in what's being explained.
pub type Role = plain | subject | crossing | looping

// From the bottom up. Each has its links, and then their prices.
pub type Layer = ground | evidence | judged | selected

pub type Reason = divide(Divide) | loop_through(Route)

pub data Scene {
  forest: Forest,
  rejected: List<Link>,
  picks: List<Pick>,
  subject: Link? = none,
  reason: Reason? = none,
}

pub fn Scene.at(steps: [Step], position: Int) -> Scene {
  require 0 <= position < steps.size

  // Every verdict comes with its reason. A ticked link needs no divide.
  claim match steps[position].event {
    :accept(link, _) if link.is_ticked => result.subject == link and result.reason is none
    :accept(link, divide) => result.subject == link and result.reason == Reason.divide(divide)
    :reject(link) => result.subject == link
      and result.reason is some(:loop_through(route))
      and is_loop_for(link, route, steps[position].forest)
    else => result.subject is none
  }

  claim result.forest == steps[position].forest

  // A link is shown as rejected from its verdict on, and not before.
  claim every link: Link {
    result.rejected.has(link)
      == any step in steps[..position + 1] { step.event is :reject(it) and it == link }
  }

  step = steps[position]
  so_far = steps[..position + 1]
  picks = picks_in(so_far).filter(pick => not step.forest.accepted.has(pick.link))
  var scene = Scene { forest: step.forest, rejected: rejected_in(so_far), picks }
  if step.event is :plant(root) and not step.waiting.is_empty() {
    scene.reason = :divide(step.forest.divide_around(root))
  } else if step.event is :accept(link, divide) {
    scene.subject = link
    if not link.is_ticked { scene.reason = :divide(divide) }
  } else if step.event is :reject(link) {
    scene.subject = link
    scene.reason = :loop_through(loop_closed_by(link, step.forest))
  }

  scene
}

// The same scene, with the divide or the loop that limits a link's price, unless it rests on a
// tick.
pub fn Scene.about(self, link: Link, range: Range) -> Scene {
  claim result.subject == link and result.forest == @forest and result.rejected == @rejected
  claim if is_range_of(link, range, @forest) and range.rival() is some(rival) {
    if link.is_ticked and not rival.is_ticked {
      result.reason is none
    } else {
      result.role(rival) is :crossing | :looping
    }
  }

  if range.rests_on_tick(link) { return Scene { ..self, subject: link, reason: none } }
  reason: Reason = match range {
    :bridge(divide) | :may_rise(divide, _) => :divide(divide)
    :may_fall(route, _) => :loop_through(route)
  }

  Scene { ..self, subject: link, reason }
}

// The same scene, with the link and the divide or loop of an earlier one.
pub fn Scene.recalling(self, earlier: Scene) -> Scene {
  claim result.subject == earlier.subject and result.reason == earlier.reason
  claim every link: Link { result.verdict(link) == @verdict(link) }

  Scene { ..self, subject: earlier.subject, reason: earlier.reason }
}

fn rejected_in(steps: [Step]) -> List<Link> {
  steps.filter_map(step => if step.event is :reject(link) { some(link) } else { none })
}

fn picks_in(steps: [Step]) -> List<Pick> {
  for _, step in reverse steps {
    if step.event is :pick(_, picks) { return picks }
  }

  []
}

pub fn Scene.verdict(self, link: Link) -> Verdict {
  if @forest.accepted.has(link) { return :accepted }
  if @rejected.has(link) { :rejected } else { :undecided }
}

pub fn Scene.role(self, link: Link) -> Role {
  if @subject == link { return :subject }
  match @reason {
    some(:divide(divide)) if divide.is_crossed_by(link) => :crossing
    some(:loop_through(route)) if route.links.has(link) => :looping
    else => :plain
  }
}

pub fn Scene.layer(self, link: Link, selected: Link?) -> Layer {
  if selected == link { return :selected }
  match @role(link) {
    :subject => :judged
    :crossing | :looping => :evidence
    :plain => :ground
  }
}

// The panel explains the selected link, or else the one that's being judged.
pub proof fn explained_is_on_top(scene: Scene, selected: Link?, link: Link, other: Link) {
  spec is_over = Int(scene.layer(link, selected)) > Int(scene.layer(other, selected))
  claim if selected == link and other != link { is_over }
  claim if scene.subject == link and other != link and selected != other { is_over }
  claim if scene.role(link) != :plain and scene.role(other) == :plain and selected != other {
    is_over
  }
}

// The links across the divide or round the loop, which show why the subject won or lost.
pub fn Scene.evidence(self) -> List<Link> {
  cheapest_first(@forest.offered.filter(link => @role(link) is :subject | :crossing | :looping))
}

// There's a hue for each of the 13 groups that 26 towns can found. Neighbors in the list contrast.
const hues = [150, 65, 305, 355, 112, 175, 35, 130, 285, 85, 330, 162, 15]

// A group gets a color when two lone towns found it, and the older color survives a merger.
pub fn Scene.hue_of(self, town: Town) -> Int? {
  accepted = @forest.accepted
  founding = try accepted.find_where(link => @forest.are_joined(link.a, town))
  var earlier_groups = 0
  for at, link in accepted[..founding] {
    if not accepted[..at].any(it => it.touches(link.a) or it.touches(link.b)) {
      earlier_groups += 1
    }
  }

  hues[earlier_groups]
}
