// Mappings to begin from. Their records are made up, and have faults on purpose.

const branches_mapping: [u8] = embed "../starters/branches.json"
const branches_samples: [u8] = embed "../starters/branches.txt"
const products_mapping: [u8] = embed "../starters/products.json"
const products_samples: [u8] = embed "../starters/products.txt"
const blank_mapping: [u8] = embed "../starters/blank.json"

pub type Starter = branches | products | blank

// Returns what goes in mapping.json and samples.txt.
pub fn Starter.files(self) -> (List<u8>, List<u8>) {
  match self {
    :branches => (branches_mapping, branches_samples)
    :products => (products_mapping, products_samples)
    :blank => (blank_mapping, [])
  }
}
