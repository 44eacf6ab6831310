// The format that a set is saved in. It's JSON, with lengths in hundredths of a unit.
import json { Json }
import ./dot { Dot }
import ./measure { Measure }
import ./pair { Pair, Side }
import ./panel { Panel }

data SavedSet { pairs: List<SavedPair> }
data SavedPair { left: List<Dot>, right: List<Dot>, asked: List<Measure> = [] }

SavedSet is Json { is_saved = true }

pub data Unreadable { reason: Text }

pub fn encode(pairs: [Pair]) -> Text {
  saved =
    pairs.map(pair => SavedPair { left: pair.left.dots, right: pair.right.dots, asked: pair.asked })
  json.encode(SavedSet { pairs: saved }) + "\n"
}

pub fn decode(bytes: [u8]) -> List<Pair> {
  saved = json.decode_saved<SavedSet>(bytes) catch e { fail Unreadable { reason: "{e}" } }
  var pairs = List<Pair>()
  for index, pair in saved.pairs {
    (left, right) = (checked(pair.left, index, :left), checked(pair.right, index, :right))
    pairs.push(Pair { left, right, asked: pair.asked })
  }

  pairs
}

fn checked(dots: [Dot], index: Size, side: Side) -> Panel {
  Panel.of(dots) catch misfit {
    fail Unreadable { reason: "in the {side.name} panel of pair {index + 1}, {misfit.message}" }
  }
}
