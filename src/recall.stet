// Lists the members of covers without going through the same ones again and again. A polygon may
// ask who's over it at each of its corners, and a deep pile changes little from one to the next.

import ./cover { Cover }

// Equal sets get the same name. It's 0 for the empty one, -1 - p for just polygon p, and otherwise
// one more than a position in `forks`.
type Name = Int

// The covers' forks all have to have different serial numbers.
pub type Recall<Asker: Key + Copy + Owned> {
  by_serial: Map<Int, Name> = Map(),
  forks: Set<(Name, Name)> = Set(),
  listed: Set<(Asker, Name)> = Set(),
}

pub fn Recall.new() -> Recall<Asker> { Recall {} }

// Returns some of a cover's members, including all that this asker hasn't been given before.
pub fn Recall.news(edit self, asker: Asker, cover: Cover) -> List<Size> {
  var found = List<Size>()
  @list(asker, @name_of(cover, 1, 0), edit found)
  found
}

// Starts again if it has more than `room` entries. That can cost time, but loses no member.
pub fn Recall.keep_within(edit self, room: Int) {
  if @by_serial.size + @listed.size <= room { return }
  @by_serial.clear()
  @forks.clear()
  @listed.clear()
}

// The part's member m stands for the polygon m * scale + offset.
fn Recall.name_of(edit self, part: Cover, scale: Int, offset: Int) -> Name {
  match part {
    :bare => 0
    :only(member) => -1 - (member * scale + offset)
    :fork(halves) => {
      if @by_serial.get(halves.serial) is some(name) { return name }

      pair =
        (@name_of(halves.even, 2 * scale, offset), @name_of(halves.odd, 2 * scale, offset + scale))
      @forks.add(pair)
      name = 1 + (@forks.position(pair) else panic("it has been added"))
      @by_serial[halves.serial] = name
      name
    }
  }
}

fn Recall.list(edit self, asker: Asker, name: Name, edit found: List<Size>) {
  if name < 0 { found.push(-1 - name) }
  if name > 0 and @listed.add((asker, name)) {
    (even, odd) = @forks.key_at(name - 1)

    // allow(may-not-terminate): as in a cover, each level takes one bit off a position.
    @list(asker, even, edit found)
    @list(asker, odd, edit found)
  }
}
