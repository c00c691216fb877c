// The register as it's listed: every Notice, warning and bulletin, from the newest.
import ./papers { Notice, Paper }
import ./register { Register }

pub table Kind | label: Str {
  notice       | "Notice"
  warning      | "Warning"
  bulletin     | "Weekly Notices"
}

// `cancellation` is the message that cancels a warning which is no longer in force.
pub data Item { kind: Kind, paper: Paper, state: Text, cancellation: Text? = none }

pub fn Item.title(self) -> Text { "{@kind.label} {@paper.number.text()}" }

pub fn Item.file_name(self) -> Text {
  "{@kind.name}-{@paper.number.serial}-{@paper.number.year}.txt"
}

pub fn of(kept: Register) -> List<Item> {
  var placed = kept.bulletins.map(bulletin => {
    (bulletin.notices_before, Item { kind: :bulletin, paper: bulletin.paper, state: "Published" })
  })

  for place, notice in kept.notices {
    if warning_of(notice) is some(warning) { placed.push((place, warning)) }
    placed.push((place, Item { kind: :notice, paper: notice.paper, state: state_of(notice) }))
  }

  // The sort is stable, so a bulletin stays ahead of the Notice that followed it.
  placed.sorted_by(((place, _)) => place).map(((_, item)) => item).reversed()
}

fn state_of(notice: Notice) -> Text {
  match notice.state {
    :waiting => "Waiting"
    :published(bulletin) => "Published in Weekly Notices {bulletin.text()}"
    :withdrawn => "Withdrawn"
  }
}

fn warning_of(notice: Notice) -> Item? {
  // A warning is in force exactly while its Notice waits, and after that it has a cancellation.
  claim result?.paper == notice.warning
  claim if result is some(item) {
    if notice.state == :waiting {
      item.state == "In force" and item.cancellation is none
    } else {
      item.state == "Cancelled"
        and item.cancellation == "CANCEL NAVIGATIONAL WARNING {item.paper.number.text()}."
    }
  }

  paper = try notice.warning
  if notice.state == :waiting { return Item { kind: :warning, paper, state: "In force" } }
  cancellation = "CANCEL NAVIGATIONAL WARNING {paper.number.text()}."
  Item { kind: :warning, paper, state: "Cancelled", cancellation }
}
