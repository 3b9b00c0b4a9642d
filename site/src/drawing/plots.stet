// Shares the map out among a problem's pieces, so that each has a rectangle to itself.
import ../rules/kruskal
import ../rules/links { Town }
import ../rules/network { map_height, map_width }
import ../rules/problem { Problem }
import ../rules/steps { answer_of }

const least_verge = 65.0

pub data Span { from: F64, to: F64 }

// A piece's towns, and where they may stand.
pub data Plot { towns: List<Town>, across: Span, down: Span }

pub fn Span.length(self) -> F64 { @to - @from }

pub fn Span.at(self, share: F64) -> F64 { @from + share * @length() }

pub fn plots_for(problem: Problem) -> List<Plot> {
  answer = answer_of(kruskal.run(problem.links))
  pieces = answer.leaders_among(problem.towns).map(leader => answer.group_of(leader))
  share_out(
    pieces.sorted_by(piece => (-piece.size, piece[0])),
    Span { from: 0.0, to: F64(map_width) },
    Span { from: 0.0, to: F64(map_height) },
  )
}

// Cuts across the longer side, as near to the middle as the pieces' needs allow.
fn share_out(pieces: [List<Town>], across: Span, down: Span) -> List<Plot> {
  if pieces.size <= 1 {
    return pieces.map(towns => Plot {
      towns,
      across: across.less_verges(towns.size),
      down: down.less_verges(towns.size),
    })
  }

  var cut = 1
  while 2 * need_of(pieces[..cut + 1]) <= need_of(pieces) { cut += 1 }
  share = F64(need_of(pieces[..cut])) / F64(need_of(pieces))
  if across.length() >= down.length() {
    (left, right) = across.split(share)
    share_out(pieces[..cut], left, down) + share_out(pieces[cut..], right, down)
  } else {
    (upper, lower) = down.split(share)
    share_out(pieces[..cut], across, upper) + share_out(pieces[cut..], across, lower)
  }
}

// The water round a piece takes about as much room as one more town.
fn need_of(pieces: [List<Town>]) -> Int { pieces.sum(piece => piece.size + 1) }

fn Span.split(self, share: F64) -> (Span, Span) {
  (Span { from: @from, to: @at(share) }, Span { from: @at(share), to: @to })
}

// A few towns keep further from the edge than many do, and a lone one stands in the middle.
fn Span.less_verges(self, town_count: Size) -> Span {
  verge = min(max(@length() / F64(town_count + 1), least_verge), @length() / 2.0)
  Span { from: @from + verge, to: @from + max(@length() - verge, verge) }
}
