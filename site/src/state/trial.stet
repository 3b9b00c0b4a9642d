// Another price that's being tried for the selected link. The student's own map never has it.
import ../rules/links { Link, Price }
import ./own_map
import ./selection

// `link` has the real price.
pub data Trial { link: Link, price: Price }

pub var current: Trial? = none

tested claim if @current is some(tried) {
  own_map.network.links.has(tried.link) and selection.link?.name() == tried.link.name()
}

pub fn try_price(price: Price) {
  claim never uses Storage

  link = copy (@current?.link else selection.link else return)
  @current = if price == link.price { none } else { Trial { link, price } }
}

pub fn end() { @current = none }
