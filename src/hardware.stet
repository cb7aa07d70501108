// How alike two computers are, going by the labels of their parts.
import json { Json }

// A part weighs more if it's seldom replaced, and if it tells two computers of one model apart.
pub table Part | weight: Int {
  board        | 4
  disk         | 3
  network      | 2
  cpu          | 2
  gpu          | 2
  memory       | 2
}

// Labels are opaque, and are only ever compared with that of the same part.
pub type Label = Text where 1 <= it.size <= 128

// With fewer than four parts, replacing the board would leave too little to recognize.
pub data Hardware {
  board: Label? = none,
  disk: Label? = none,
  network: Label? = none,
  cpu: Label? = none,
  gpu: Label? = none,
  memory: Label? = none,
}
  where one_if(board) + one_if(disk) + one_if(network) + one_if(cpu) + one_if(gpu) + one_if(memory)
      >= 4, "must have at least four parts"

pub Hardware is Json

fn one_if(label: Label?) -> Int {
  if label is none { 0 } else { 1 }
}

pub fn Hardware.label(self, part: Part) -> Str? {
  match part {
    :board => @board
    :disk => @disk
    :network => @network
    :cpu => @cpu
    :gpu => @gpu
    :memory => @memory
  }
}

// Returns the weight of the parts that match, as a percentage of those that either one has.
pub fn similarity(a: Hardware, b: Hardware) -> Int {
  claim 0 <= result <= 100
  claim (result == 100) == (a == b)

  var matching = 0, total = 0
  for part in Part.all {
    if a.label(part) is none and b.label(part) is none { continue }
    total += part.weight
    if a.label(part) == b.label(part) { matching += part.weight }
  }

  100 * matching / total
}

pub fn are_similar(a: Hardware, b: Hardware) -> Bool {
  // Replacing, adding or removing any one part is always forgiven.
  claim if differ_in_at_most_one_part(a, b) { result }

  // Two computers of the same model aren't taken for one.
  claim if have_different(a.board, b.board) and have_different(a.disk, b.disk) { not result }

  similarity(a, b) >= 60
}

pub proof fn similarity_is_mutual(a: Hardware, b: Hardware) {
  claim are_similar(a, b) == are_similar(b, a)
}

pub spec fn differ_in_at_most_one_part(a: Hardware, b: Hardware) -> Bool {
  differences(a.board, b.board)
      + differences(a.disk, b.disk)
      + differences(a.network, b.network)
      + differences(a.cpu, b.cpu)
      + differences(a.gpu, b.gpu)
      + differences(a.memory, b.memory)
    <= 1
}

spec fn differences(a: Label?, b: Label?) -> Int {
  if a == b { 0 } else { 1 }
}

spec fn have_different(a: Label?, b: Label?) -> Bool { a is not none and a != b }
