// The weight bands that rules are written over. Elsewhere, a band is known by its position in the
// plan, where the lightest is 0.

// In whatever unit the scale uses. It may be negative, as a difference from the target is.
pub type Weight = Decimal(9)
pub type PositiveWeight = Weight where it > 0

pub type Proportion = Decimal(18)
pub type Chance = Proportion where 0 <= it <= 1

// Where a band ends. It begins where the band before it ends.
pub type Top = below(Weight) | up_to(Weight) | open

pub data Band { name: Text, top: Top }

pub table Top.admits(self, weight: Weight) -> Bool {
  :below(edge) | _ => weight < edge
  :up_to(edge) | _ => weight <= edge
  :open        | _ => true
}

// Returns true if a band that ends at `next` has room above one that ends here.
pub fn Top.is_under(self, next: Top) -> Bool {
  claim if result {
    every weight: Weight {
      if @admits(weight) { next.admits(weight) }
    }
  }

  match (self, next) {
    (:open, _) => false
    (:below(edge) | :up_to(edge), :below(next_edge)) => edge < next_edge
    (:below(edge), :up_to(next_edge)) => edge <= next_edge
    (:up_to(edge), :up_to(next_edge)) => edge < next_edge
    (_, :open) => true
  }
}

// Returns the position of the band that holds this weight.
pub fn band_of(bands: [Band], weight: Weight) -> Size {
  require bands.last() is some(heaviest) and heaviest.top is :open

  claim result < bands.size and bands[result].top.admits(weight)
  claim every lighter in bands[..result] { not lighter.top.admits(weight) }

  bands.find_where(band => band.top.admits(weight)) else panic("the last band admits any weight")
}
