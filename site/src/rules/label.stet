// What a product's pack declares.
import json { Json }
import ./allergens { Allergen, Certainty }

// An allergen that the pack doesn't mention is left out.
pub type Declared = Map<Allergen, Certainty>

pub data Label is Json { declared: Declared }
