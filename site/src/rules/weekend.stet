// What a weekend lane's number says about it. This is quick to work out, so that the menu and the
// logbook never have to lay out a road.
import random { Rng }
import ./route { Limits }

pub const last_lane = 999

pub type LaneNumber = Int where 1 <= it <= last_lane

pub table Trouble | label: Str               | extra_seconds: Int {
  oncoming        | "heavy oncoming traffic" | 5
  tractors        | "several tractors"       | 2
  fog             | "fog"                    | 3
  wedding         | "a wedding party"        | 0
}

// What a lane's road and traffic have to be like. draft.stet sketches them to fit.
pub data Brief { troubles: List<Trouble>, meters: Int, bins: Int, vehicles: Int, limits: Limits }

pub fn brief_for(number: LaneNumber) -> Brief {
  claim 450 <= result.meters <= 750 and 8 <= result.bins <= 12 and 8 <= result.vehicles <= 16
  claim result.limits.three_star_honks <= 10

  var rng = random.new(number)
  troubles = pick_troubles(number, edit rng)
  meters = rng.between(450, 750)

  // A longer lane has more of everything.
  size = (meters - 450) / 100
  bins = min(12, rng.between(8, 10) + size)
  vehicles = min(16, rng.between(8, 11) + 2 * size + if troubles.has(:wedding) { 2 } else { 0 })

  // On some lanes there's time to stop for everyone, and on others the player has to choose.
  slack_seconds = rng.between(5, 12)
  driving_seconds = meters / 7 + bins
  stopping_seconds = meters / 45 + vehicles + troubles.sum(trouble => trouble.extra_seconds)
  three_star_honks = rng.between(4, 8)
  limits = Limits {
    seconds: driving_seconds + stopping_seconds + slack_seconds,
    three_star_honks,
    two_star_honks: three_star_honks + 14,
  }

  Brief { troubles, meters, bins, vehicles, limits }
}

// The troubles take turns. The first lanes have one each, and later ones may have up to three.
fn pick_troubles(number: LaneNumber, edit rng: Rng) -> List<Trouble> {
  count = Trouble.all.size
  var picked: List<Int> = [(number - 1) % count]
  if number > count {
    for _ in 0..rng.below(3) { picked.push(rng.below(count)) }
  }

  Trouble.all.filter(trouble => picked.has(Int(trouble)))
}

pub fn Brief.blurb(self) -> Text {
  labels = @troubles.map(trouble => trouble.label)
  (others, last) = (labels[..labels.size - 1].join(", "), labels[labels.size - 1])
  if others.is_empty() { "Expect {last}." } else { "Expect {others} and {last}." }
}

// There are 37 of the one and 27 of the other, so each of the 999 lanes gets a pair of its own.
const namesakes: List<Text> = [
  "Abbey", "Badger", "Bramble", "Cider", "Clover", "Cuckoo", "Damson", "Drover's", "Elder",
  "Ferret", "Foxglove", "Gander", "Gorse", "Hazel", "Heron", "Honey", "Ivy", "Juniper", "Kestrel",
  "Lark", "Magpie", "Miller's", "Nettle", "Otter", "Parson's", "Pippin", "Quince", "Rook", "Rowan",
  "Sorrel", "Teasel", "Thistle", "Tinker's", "Violet", "Willow", "Wren", "Yarrow",
]

const landforms: List<Text> = [
  "Bank", "Hollow", "Rise", "Lane", "Common", "Corner", "Cross", "Dale", "Down", "End", "Fold",
  "Ford", "Gap", "Gate", "Green", "Grove", "Heath", "Hill", "Lea", "Mead", "Moor", "Reach", "Ridge",
  "Row", "Vale", "Way", "Wood",
]

pub fn place_of(number: LaneNumber) -> Text {
  "{namesakes[number % namesakes.size]} {landforms[number % landforms.size]}"
}

// Reads what the player typed.
pub fn parse_lane(typed: Str) -> LaneNumber? { LaneNumber.of(try typed.trim().parse_digits(10)) }
