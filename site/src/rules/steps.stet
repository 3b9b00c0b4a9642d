// A method is run to its end at once, and leaves a list of steps for the page to move through.
import ./divides { Divide, is_cheapest_across }
import ./forest { Forest }
import ./links { Link, Town }

// The cheapest link out of a town's group.
pub data Pick { town: Town, link: Link }

pub type Event =
  | begin
  | plant(root: Town)
  | pick(round: Int, picks: List<Pick>)
  | accept(link: Link, divide: Divide)
  | reject(link: Link)
  | finish

pub type Step {
  pub readonly event: Event,
  // The forest as it is after the event.
  pub readonly forest: Forest,
  // The links that the method has lined up, in the order that it will look at them.
  pub readonly waiting: List<Link>,
}
  claim is_justified(@event, @forest)

pub fn Step.new(take event: Event, forest: Forest, waiting: [Link]) -> Step {
  proved require is_justified(event, forest)

  Step { event, forest, waiting }
}

pub spec fn is_justified(event: Event, forest: Forest) -> Bool {
  match event {
    :pick(_, picks) => are_picks_for(picks, forest)
    :accept(link, divide) =>
      forest.accepted.last() == link and is_cheapest_across(link, divide, forest.offered)
    :reject(link) => forest.rejects(link)
    else => true
  }
}

// Every group that has a way out picks just once, and picks the cheapest.
pub spec fn are_picks_for(picks: [Pick], forest: Forest) -> Bool {
  (every pick in picks { forest.is_cheapest_out(pick.link, pick.town) })
    and (every town: Town {
      if forest.has_way_out(town) {
        any pick in picks { forest.are_joined(pick.town, town) }
      }
    })
    and every later in 0..picks.size {
      every earlier in 0..later {
        not forest.are_joined(picks[earlier].town, picks[later].town)
      }
    }
}

// The steps end with a finished forest for these links.
pub spec fn solves(steps: [Step], offered: [Link]) -> Bool {
  steps.last() is some(step) and step.forest.offered == offered and step.forest.is_finished()
}

// Every link gets just one verdict, and it's the one that the answer gives it.
pub spec fn judges_each_once(steps: [Step]) -> Bool {
  steps.last() is some(step) and has_judged(steps, step.forest, [])
}

// The steps are all about this forest's links, and lead up to it. Each link within a group has had
// its one verdict, unless that's still due, and no other has.
pub spec fn has_judged(steps: [Step], forest: Forest, due: [Link]) -> Bool {
  shows_what_was_accepted(steps)
    and forest.accepted == accepted_in(steps)
    and (every step in steps { step.forest.offered == forest.offered })
    and every link in forest.offered {
      acceptances(link, steps) == (if forest.accepted.has(link) { 1 } else { 0 })
        and rejections(link, steps)
          == (if forest.rejects(link) and not due.has(link) { 1 } else { 0 })
    }
}

// Each step's forest has the links that have been accepted up to then, and no others.
spec fn shows_what_was_accepted(steps: [Step]) -> Bool {
  step = steps.last() else return true
  step.forest.accepted == accepted_in(steps) and shows_what_was_accepted(steps[..steps.size - 1])
}

spec fn accepted_in(steps: [Step]) -> [Link] {
  step = steps.last() else return []
  earlier = accepted_in(steps[..steps.size - 1])
  if step.event is :accept(link, _) { earlier + [link] } else { earlier }
}

spec fn acceptances(link: Link, steps: [Step]) -> Int {
  steps.count(step => step.event is :accept(it, _) and it == link)
}

spec fn rejections(link: Link, steps: [Step]) -> Int {
  steps.count(step => step.event is :reject(it) and it == link)
}

pub fn answer_of(steps: [Step]) -> Forest { steps[steps.size - 1].forest }

// The position of a link's verdict, if that has come by this position.
pub fn judged_by(position: Int, link: Link, steps: [Step]) -> Int? {
  require 0 <= position < steps.size
  spec so_far = steps[..position + 1]
  claim (result is none) == (acceptances(link, so_far) == 0 and rejections(link, so_far) == 0)
  claim if result is some(at) {
    0 <= at <= position and steps[at].event is :accept(it, _) | :reject(it) and it == link
  }

  steps[..position + 1].find_where(
    step => step.event is :accept(it, _) | :reject(it) and it == link
  )
}
