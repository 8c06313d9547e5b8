// Choosing a fuse or a breaker from the office's standard sizes.
import ./exact { Exact, Number, Positive, value_of }
import ./panel

pub type Kind = fuse | breaker

// The sizes may be in any order. `submitted_size` is the one that the installer means to fit.
pub data Equipment {
  kind: Kind,
  sizes: List<Positive>,
  largest_allowed: Number?,
  submitted_size: Number?,
}

// The installer's figure would choose `leads_to`, which is smaller than what the true current
// `needs`.
pub data Shortfall { kind: Kind, leads_to: Number, needs: Number }

// Why a size can't be used, whatever the current is.
pub type Objection = not_standard | too_large

pub spec fn Equipment.permits(self, size: Number) -> Bool {
  @sizes.any(standard => standard == size)
    and not (@largest_allowed is some(largest) and size > largest)
}

pub spec fn Equipment.suits(self, size: Number, needed: Int) -> Bool {
  @permits(size) and needed <= value_of(size)
}

// The installer's size suits the current, or if they named none, some standard size does.
pub spec fn Equipment.can_carry(self, needed: Int) -> Bool {
  if @submitted_size is some(size) {
    @suits(size, needed)
  } else {
    @sizes.any(size => @suits(size, needed))
  }
}

fn Equipment.is_too_large(self, size: Number) -> Bool {
  @largest_allowed is some(largest) and size > largest
}

pub fn Equipment.objection_to(self, size: Number) -> Objection? {
  claim (result is none) == @permits(size)

  if @is_too_large(size) { return :too_large }
  if @sizes.any(standard => standard == size) { none } else { :not_standard }
}

pub fn Equipment.smallest_suitable(self, needed: Exact) -> Number? {
  claim (result is not none) == @sizes.any(size => @suits(size, needed.value()))
  claim if result is some(chosen) { @suits(chosen, needed.value()) }
  claim if result is some(chosen) {
    every size in @sizes {
      if @suits(size, needed.value()) { chosen <= size }
    }
  }

  var smallest: Number? = none
  for size in @sizes {
    if @is_too_large(size) or not needed.is_at_most(Exact.of(size)) { continue }
    smallest = min(smallest else size, size)
  }

  smallest
}

// The size that the current is measured against. It's the installer's, which may be too small, or
// else the smallest that suits. It's none if theirs isn't permitted, or if nothing suits.
pub fn Equipment.size_in_use(self, needed: Exact) -> Number? {
  claim if result is some(size) { @permits(size) }
  claim (result is some(size) and needed.value() <= value_of(size)) == @can_carry(needed.value())
  claim if @submitted_size is some(size) {
    result == if @permits(size) { some(size) } else { none }
  } else {
    result == @smallest_suitable(needed)
  }

  submitted = @submitted_size else return @smallest_suitable(needed)
  if @objection_to(submitted) is none { submitted } else { none }
}

// The installer named no size, and one that suits their figure is too small for the true current.
pub spec fn Equipment.is_undersized_by(self, figure: Int, needed: Int) -> Bool {
  @submitted_size is none and @sizes.any(size => @suits(size, figure) and value_of(size) < needed)
}

// An installer who names no size will choose one by their own figure for the current.
pub fn Equipment.shortfall(self, figure: Exact, needed: Exact) -> Shortfall? {
  claim (result is not none)
    == (@can_carry(needed.value()) and @is_undersized_by(figure.value(), needed.value()))
  claim if result is some(Shortfall { kind, leads_to, needs }) {
    kind == @kind and @smallest_suitable(figure) == leads_to and @size_in_use(needed) == needs
  }

  if @submitted_size is not none { return none }
  leads_to = try @smallest_suitable(figure)
  needs = try @smallest_suitable(needed)
  if leads_to < needs { Shortfall { kind: @kind, leads_to, needs } } else { none }
}

pub spec fn Equipment.wire_minimum_for(self, needed: Int) -> Int {
  opaque
  suitable = @sizes.filter(size => @suits(size, needed))
  least = if suitable.min() is some(size) { value_of(size) } else { needed }
  if @submitted_size is some(size) { max(least, value_of(size)) } else { least }
}

// What a wire that this protects has to carry. A submitted size counts even if it isn't permitted,
// since it's what the installer would fit. So does the size that's advised in its place.
pub fn Equipment.wire_minimum(self, needed: Exact) -> Exact {
  claim result.value() == @wire_minimum_for(needed.value())

  // Advice only raises the minimum in a design that fails anyway.
  claim if @can_carry(needed.value()) {
    @size_in_use(needed) is some(size) and result.value() == value_of(size)
  }

  least = if @smallest_suitable(needed) is some(size) { Exact.of(size) } else { needed }
  submitted = Exact.of(@submitted_size else return least)
  if submitted.is_at_most(least) { least } else { submitted }
}

pub proof fn more_need_never_lowers_the_minimum(equipment: Equipment, less: Int, more: Int) {
  claim if less <= more {
    equipment.wire_minimum_for(less) <= equipment.wire_minimum_for(more)
  }
}

pub proof fn the_minimum_covers_each_size(equipment: Equipment, needed: Exact) {
  spec minimum = equipment.wire_minimum_for(needed.value())
  claim needed.value() <= minimum
  claim if equipment.submitted_size is some(size) { value_of(size) <= minimum }
  claim if equipment.smallest_suitable(needed) is some(size) { value_of(size) <= minimum }
}
