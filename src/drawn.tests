// Helpers for the tests that draw histories at random, and survey them.
import random
import ./drive { Listing, Recording }
import ./lines { Range }
import ./setups { Search }
import ./survey { Station, Survey }
import ./window { Dates }

pub fn one_of<T: Copy>(edit rng: random.Rng, choices: [T]) -> T {
  rng.choice(choices) else panic("the list isn't empty")
}

pub fn headers_up_to(bytes: Int) -> Search { Search { headers: Range { low: 0, high: bytes } } }

pub fn listing_of(stations: [drive.Station]) -> Listing {
  Listing { stations, skipped: [], unreadable: [] }
}

// Surveys a drive that has just these files, as station A, with the default tolerance.
pub fn whole_survey(files: [Recording], search: Search, dates: Dates? = none) -> Survey {
  survey.of(listing_of([drive.Station("A", files)]), search, none, dates)
}

pub fn surveyed(files: [Recording], search: Search, dates: Dates? = none) -> Station {
  whole_survey(files, search, dates).stations[0]
}
