import ../rules/links { Link }

// The mark of a link that must be built.
pub const star = "★"

pub view Star(link: Link) {
  if link.is_ticked {
    <span class="star" role="img" aria-label="must be built">{star}</span>
  }
}
