// The laboratory's results, which stay in the browser until they're replaced or removed.
import json { Json }
import storage
import ./rules/lab
import ./rules/tally { Tally }

data Bench is Json { results: Tally? = none }

live saved = storage.slot("lab", Bench {})

pub live results: Tally? = @saved.value.results
pub live is_example = @results is some(tally) and lab.is_example(tally)
pub live label: Text = if @is_example { "Made-up lab example" } else { "The lab's light" }

pub fn keep(take results: Tally?) { @saved.set(Bench { results }) }
