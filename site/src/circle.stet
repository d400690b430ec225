// The children who are still in, and who stands next to whom. A child is known by their seat, which
// is their place in the circle before anyone has gone out. Seats are numbered clockwise from 0.

pub type Direction = clockwise | anticlockwise

pub fn Direction.reversed(self) -> Direction {
  claim result != self

  if self == :clockwise { :anticlockwise } else { :clockwise }
}

pub type Circle { pub readonly seats: List<Int> }
  claim @seats.size >= 1
  claim every later in 0..@seats.size {
    every earlier in 0..later { @seats[earlier] < @seats[later] }
  }

pub fn Circle.new(children: Size) -> Circle {
  require children >= 1
  claim result.seats.size == children
  claim every seat in 0..children { result.seats[seat] == seat }

  Circle { seats: List.filled_by(children, seat => seat) }
}

// Whether a finger that goes round from one seat to another passes over `seat` on its way.
spec fn is_on_the_way(seat: Int, from: Int, to: Int, direction: Direction) -> Bool {
  (first, last) = if direction == :clockwise { (from, to) } else { (to, from) }
  if first < last { first < seat < last } else { seat > first or seat < last }
}

// Whether `to` is another child who is still in, and nobody who is still in was passed over.
pub spec fn Circle.is_next(self, from: Int, to: Int, direction: Direction) -> Bool {
  to != from
    and @seats.has(to)
    and every seat in @seats { not is_on_the_way(seat, from, to, direction) }
}

// The child at `from` needn't be in any longer.
pub fn Circle.next(self, from: Int, direction: Direction) -> Int {
  require @seats.size >= 2
  claim @is_next(from, result, direction)

  match direction {
    :clockwise => @seats.first_where(seat => seat > from) else @seats[0]
    :anticlockwise => @seats.last_where(seat => seat < from) else @seats[@seats.size - 1]
  }
}

pub fn Circle.without(take self, child: Int) -> Circle {
  require @seats.size >= 2 and @seats.has(child)
  claim result.seats.size == @seats.size - 1
  claim every seat: Int {
    result.seats.has(seat) == (@seats.has(seat) and seat != child)
  }

  var seats = @seats
  seats.remove(@seats.find(child) else never)
  Circle { seats }
}
