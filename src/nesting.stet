// Checks a record and its details, each by itself and then as a whole.

import ./detail { Detail }
import ./field { Field }
import ./options { Options }
import ./problem { DetailId, Problem }
import ./record { Record, Titles }

// Returns the record and then its details, so that each detail's place is its number.
pub fn check_records(fields: [Field], options: Options, details: [Detail]) -> List<Record>
    fails Problem {
  titles = index_titles(details)
  var records: List<Record> = [Record(fields, options, none, titles)]
  for index, detail in details {
    records.push(
      Record(detail.fields, detail.options(options.style), id_of(index, details), titles)
    )
  }

  records
}

fn index_titles(details: [Detail]) -> Titles fails Problem {
  var titles = Titles()
  for index, detail in details {
    if titles.get(detail.title) is some(first) {
      fail :same_title(id_of(first, details), id_of(index, details))
    }

    titles[detail.title] = index
  }

  titles
}

fn id_of(index: Size, details: [Detail]) -> DetailId {
  DetailId { index, title: details[index].title }
}
