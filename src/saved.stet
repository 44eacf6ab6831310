// The format that a set is saved in. It's JSON, with lengths in hundredths of a unit.
import json { Json }
import ./dot { Dot }
import ./measure { Measure }
import ./pair { Pair, Side }
import ./panel { Panel, has_room }

data SavedSet { pairs: List<SavedPair> }
data SavedPair { left: List<Dot>, right: List<Dot>, asked: List<Measure> = [] }

SavedSet is Json { is_saved = true }

pub data Unreadable { reason: Text }

// The saved set has just these pairs, in order, with their dots and their requests.
spec fn stands_for(saved: SavedSet, pairs: [Pair]) -> Bool {
  saved.pairs.size == pairs.size and every i in 0..pairs.size {
    saved.pairs[i].left == pairs[i].left.dots
      and saved.pairs[i].right == pairs[i].right.dots
      and saved.pairs[i].asked == pairs[i].asked
  }
}

spec fn means(bytes: [u8], saved: SavedSet) -> Bool {
  is_utf8(json.unmarked(bytes)) and json.means_as_saved(json.unmarked(bytes), saved)
}

// The bytes are JSON for just these pairs.
spec fn holds(bytes: [u8], pairs: [Pair]) -> Bool {
  any saved: SavedSet { means(bytes, saved) and stands_for(saved, pairs) }
}

pub fn encode(pairs: [Pair]) -> Text {
  claim holds(result, pairs)

  saved = SavedSet {
    pairs: pairs.map(pair => SavedPair {
      left: pair.left.dots,
      right: pair.right.dots,
      asked: pair.asked,
    }),
  }

  json.encode(saved) + "\n"
}

pub fn decode(bytes: [u8]) -> List<Pair> {
  claim every saved: SavedSet {
    if means(bytes, saved)
        and every pair in saved.pairs { has_room(pair.left) and has_room(pair.right) } {
      succeeds and stands_for(saved, result)
    }
  }

  saved = json.decode_saved<SavedSet>(bytes) catch e { fail Unreadable { reason: "{e}" } }
  var pairs = List<Pair>()
  for index, pair in saved.pairs {
    invariant pairs.size == index and every i in 0..index {
      saved.pairs[i].left == pairs[i].left.dots
        and saved.pairs[i].right == pairs[i].right.dots
        and saved.pairs[i].asked == pairs[i].asked
    }

    (left, right) = (checked(pair.left, index, :left), checked(pair.right, index, :right))
    pairs.push(Pair { left, right, asked: pair.asked })
  }

  pairs
}

fn checked(dots: [Dot], index: Size, side: Side) -> Panel {
  claim if has_room(dots) { succeeds }
  claim if succeeds { result.dots == dots }

  Panel.of(dots) catch misfit {
    fail Unreadable { reason: "in the {side.name} panel of pair {index + 1}, {misfit.message}" }
  }
}

// Any set that's saved can be opened again, and is the same set. This is only here for its claim.
pub fn reads_back(pairs: [Pair]) -> Bool {
  claim succeeds and result

  decode(encode(pairs)) == pairs
}
