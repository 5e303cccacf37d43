// What's typed to describe a new rack, or to correct one.
import unicode
import ./plan { Misfit }
import ./rack { Millimeters, Name, Rack, RackHeight, on_one_line }

// A text that's offered hasn't been touched yet, so what's typed takes its place.
pub data Field { text: Text, is_offered: Bool = false }

pub data RackForm {
  name: Field = Field { text: "" },
  units: Field = Field { text: "42", is_offered: true },
  depth: Field = Field { text: "1000", is_offered: true },
  mistake: Mistake? = none,
}

pub type Mistake = no_name | name_taken | bad_units | bad_depth | misfit(Misfit)

// The racks in a room tend to be alike.
pub fn RackForm.like(rack: Rack) -> RackForm {
  RackForm {
    units: Field { text: "{rack.units}", is_offered: true },
    depth: Field { text: "{rack.depth}", is_offered: true },
  }
}

pub fn RackForm.to_correct(rack: Rack) -> RackForm {
  RackForm { ..RackForm.like(rack), name: Field { text: on_one_line(rack.name) } }
}

pub fn RackForm.has_same_text(self, other: RackForm) -> Bool {
  @name.text == other.name.text
    and @units.text == other.units.text
    and @depth.text == other.depth.text
}

pub fn RackForm.rack(self) -> Rack {
  // The mistake that's named is in the first field that has one.
  claim if unicode.trim(@name.text).is_blank() {
    fails :no_name
  } else if not (@units.text.trim().to_int() is some(units) and 1 <= units <= 100) {
    fails :bad_units
  } else if not (@depth.text.trim().to_int() is some(depth) and depth >= 1) {
    fails :bad_depth
  } else {
    succeeds
  }

  name = Name.of(unicode.trim(@name.text)) else fail Mistake.no_name
  typed_units = @units.text.trim().to_int() else fail Mistake.bad_units
  units = RackHeight.of(typed_units) else fail Mistake.bad_units
  typed_depth = @depth.text.trim().to_int() else fail Mistake.bad_depth
  depth = Millimeters.of(typed_depth) else fail Mistake.bad_depth
  Rack { name, units, depth }
}

// A name from a file may have tabs or spaces around it, which it keeps unless it's been edited.
pub fn RackForm.correction_of(self, before: Rack) -> Rack {
  rack = @rack()
  if @name.text == on_one_line(before.name) { Rack { ..rack, name: before.name } } else { rack }
}
