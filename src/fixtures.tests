import ./city { City }

// The standard city with no gaps in its chain.
pub fn open_city() -> City {
  City { ..city.standard(), afraid: [], alleys: [], feuds: [] }
}
