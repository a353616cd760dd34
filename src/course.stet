// The roads that an organizer lays out.
import json { Json }
import unicode

pub const max_stage_km = 300

// The name of a race, a stage, a team or a rider.
pub type Name = Text
  where is_name(it), "must have 1 to 60 characters on one line, and no space at either end"

fn is_name(text: Str) -> Bool {
  1 <= text.char_count() <= 60
    and text == unicode.trim(text)
    and not text.char_list().any(c => c.is_unsafe_to_print() or c is '\n' | '\t')
}

// In percent. A descent's is negative.
pub type Gradient = Int where -20 <= it <= 20

pub type Length = Int where 1 <= it <= max_stage_km
pub data Section is Json { km: Length, gradient: Gradient }

pub type Sections = List<Section> where is_stage_length(it), "must add up to 1 to 300 km"

fn is_stage_length(sections: [Section]) -> Bool {
  1 <= sections.size <= max_stage_km and sections.sum(section => section.km) <= max_stage_km
}

pub data Stage is Json { name: Name, sections: Sections }

pub fn Stage.km(self) -> Int { @sections.sum(section => section.km) }

// One for each kilometer.
pub fn Stage.gradients(self) -> List<Gradient> {
  @sections.flat_map(section => List.filled(section.km, section.gradient))
}

pub fn Stage.meters_climbed(self) -> Int {
  @sections.sum(section => max(section.gradient, 0) * section.km * 10)
}

pub type Week = List<Stage> where 1 <= it.size <= 7, "must have 1 to 7 stages"
