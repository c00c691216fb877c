// Reports that are waiting in the office's in-tray. Each shows a different side of the policy.
import ../rules/answers { Answers }

pub table Sample | title: Str {
  rock           | "Rock on the ferry route"
  silt           | "Silt in the harbour"
  wreck          | "Wreck on Cod Bank"
  logbook        | "An old logbook"
  drying         | "A rock that dries"
  deep           | "A bump, deep down"
}

pub table answers_of(sample: Sample) -> Answers {
  :rock    => Answers {
    north: "08.00",
    west: "18.56",
    day: "2026-09-14",
    time: "10:40",
    reading: "9.07",
    feature: :rock,
    tide: "2.6",
    method: :single_beam,
    reporter: "Survey launch Petrel",
    ships: :ferries,
  }
  :silt    => Answers {
    north: "10.70",
    west: "09.90",
    day: "2026-11-03",
    time: "07:15",
    reading: "10.67",
    tide: "0.62",
    method: :multibeam,
    reporter: "Ansey Harbour Trust",
    ships: :ferries,
  }
  :wreck   => Answers {
    north: "02.80",
    west: "13.00",
    day: "2026-12-19",
    time: "03:30",
    reading: "11",
    unit: :fathoms,
    feature: :wreck,
    tide: "2.8",
    method: :unconfirmed,
    reporter: "Trawler Good Intent",
    ships: :tankers,
  }
  :logbook => Answers {
    north: "10.20",
    west: "11.50",
    day: "2021-07-22",
    time: "14:05",
    reading: "34",
    unit: :feet,
    feature: :obstruction,
    tide: "3.3",
    method: :lead_line,
    reporter: "Sail trainer Halcyon",
    ships: :ferries,
  }
  :drying  => Answers {
    north: "04.60",
    west: "27.60",
    day: "2026-08-05",
    time: "10:20",
    reading: "3.1",
    feature: :rock,
    tide: "3.84",
    method: :lead_line,
    reporter: "Yacht Puffin",
    ships: :small_craft,
  }
  :deep    => Answers {
    north: "06.20",
    west: "12.00",
    day: "2026-10-27",
    time: "12:10",
    reading: "31.5",
    tide: "1.3",
    method: :multibeam,
    reporter: "Survey ship Fulmar",
    ships: :cargo,
  }
}

// Whether there's work in these answers that one click couldn't bring back.
pub fn is_own_work(given: Answers) -> Bool {
  given != Answers {} and not Sample.all.any(sample => answers_of(sample) == given)
}
