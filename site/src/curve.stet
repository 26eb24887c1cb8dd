// What the board costs across sizes of build.
import ./board { Boards, Line }
import ./money { Usd }
import ./purchase { Spend }
import ./quoting/quote { Quote }
import ./quoting/stages
import ./shelf { Lot }

// `spend` is none for a build that's short, since part of a board has no fair price.
pub data Sample { boards: Boards, spend: Spend? }
pub data Priced { boards: Boards, spend: Spend }

pub fn Priced.each(self, amount: Usd) -> F64 { money.to_float(amount) / F64(@boards) }
pub fn Priced.per_board(self) -> F64 { @each(@spend.total()) }

pub fn sample_of(quoted: Quote) -> Sample {
  Sample { boards: quoted.boards, spend: if quoted.is_complete() { quoted.spend() } else { none } }
}

// Adds the next size. If the stock runs out or comes back since the last one, it first adds the two
// sizes between which that happens.
pub fn extend_to(edit samples: List<Sample>, lines: [Line], boards: Boards, lots: [Lot] = []) {
  next = sample_of(stages.quote_build(lines, boards, lots))
  if samples.last() is some(last) and (last.spend is none) != (next.spend is none) {
    (before, after) = edge_between(lines, lots, last, next)
    if before.boards > last.boards { samples.push(before) }
    if after.boards < next.boards { samples.push(after) }
  }

  samples.push(next)
}

fn edge_between(
  lines: [Line],
  lots: [Lot],
  take low: Sample,
  take high: Sample,
) -> (Sample, Sample) {
  while high.boards - low.boards > 1 {
    middle = sample_of(stages.quote_build(lines, (low.boards + high.boards) / 2, lots))
    if (middle.spend is none) == (low.spend is none) { low = middle } else { high = middle }
  }

  (low, high)
}

// Puts one more sample in its place, so that the curve goes through it.
pub fn including(samples: [Sample], extra: Sample) -> List<Sample> {
  before = samples.filter(it => it.boards < extra.boards)
  before + [extra] + samples.filter(it => it.boards > extra.boards)
}

pub fn priced(samples: [Sample]) -> List<Priced> {
  samples.filter_map(it => Priced { boards: it.boards, spend: try it.spend })
}

// Groups neighbors that are all priced, or all short.
pub fn runs(samples: [Sample]) -> List<List<Sample>> {
  var found = List<List<Sample>>()
  for at, it in samples {
    if at == 0 or (it.spend is none) != (samples[at - 1].spend is none) { found.push([]) }
    found[found.size - 1].push(it)
  }

  found
}
