// The plain simulation's buffer, for one lane at the end of a cable. Every piece of a packet enters
// a lane by `offer`, which is what keeps packets apart.

// A flit is the piece of a packet that a cable carries in one tick. `index` counts from 0.
pub data Flit { packet: Size, index: u32, is_last: Bool, payload: u64 }

// A packet is followed by its own next piece until it ends, and then by the start of another.
spec fn may_follow(earlier: Flit, later: Flit) -> Bool {
  if earlier.is_last {
    later.index == 0
  } else {
    later.packet == earlier.packet and later.index == earlier.index + 1
  }
}

pub type Buffer {
  pub readonly depth: Size,
  // The first `gone` of these have left.
  flits: List<Flit> = [],
  gone: Size = 0,
  newest: Flit? = none,
  entered: ProofOnly<List<Flit>> = proof_only([]),
} where gone <= flits.size
  // Packets pass through one after another, each with its pieces in order.
  claim every i in 1..@entered.size { may_follow(@entered[i - 1], @entered[i]) }
  // What it holds is the latest of what has entered, so pieces leave in that order too.
  claim @flits.size <= @entered.size and @flits == @entered[@entered.size - @flits.size..]
  claim @newest == @entered.last()
  // It never holds pieces of two packets at once, or more than it has room for.
  claim every flit in @flits[@gone..] { @newest is some(newest) and flit.packet == newest.packet }
  claim @flits.size - @gone <= @depth

pub fn Buffer.new(depth: Size) -> Buffer { Buffer { depth } }

pub fn Buffer.size(self) -> Size { @flits.size - @gone }

pub fn Buffer.front(self) -> Flit? { try @flits.get(@gone) }

// A packet keeps the buffer from when its first piece enters until its last has left, even at times
// when none of its pieces is here.
pub fn Buffer.is_free(self) -> Bool { @size() == 0 and (@newest?.is_last else true) }

pub fn Buffer.accepts(self, flit: Flit) -> Bool {
  if @size() == @depth { return false }
  if flit.index == 0 { return @is_free() }
  newest = @newest else return false
  not newest.is_last and flit.packet == newest.packet and flit.index - 1 == newest.index
}

// Takes the flit if it may enter now. Otherwise it returns false, and the sender has to wait.
pub fn Buffer.offer(edit self, flit: Flit) -> Bool {
  claim result == (old self).accepts(flit)
  claim @entered == if result { old @entered + [flit] } else { old @entered }
  claim @size() == (old self).size() + Int(result)

  if not @accepts(flit) { return false }
  @flits.push(flit)
  @newest = flit
  @entered = proof_only(@entered + [flit])
  true
}

pub fn Buffer.pop(edit self) -> Flit {
  require @size() > 0
  claim (old @flits)[old @gone..] == [result] + @flits[@gone..] and @entered == old @entered

  flit = @flits[@gone]
  @gone += 1
  if @gone >= @size() {
    count = replace(edit @gone, 0)
    @flits.remove_range(0, count)
  }

  flit
}
