// Says what the parts are, in terms of what the caller gave. Only claims use this. It converts
// between numbers and indexes for itself, so that a slip in the code's conversions would show.

import ./detail { Detail }
import ./field { Field }
import ./options { Options, are_valid }
import ./part { is_valid }
import ./part_number { DetailNumber }
import ./problem { DetailId, FieldId, Misfit, Problem, blames_fairly, is_id }

pub spec fn number_of(detail: Size?) -> Int {
  if detail is some(index) { index + 1 } else { 0 }
}

pub spec fn index_of(detail: DetailNumber?) -> Size? { (try detail) - 1 }

// It's none for the record, and for a number that no part has.
pub spec fn detail_numbered(number: Int, details: [Detail]) -> Detail? { details.get(number - 1) }

pub spec fn count_parts(details: [Detail]) -> Int { details.size + 1 }

pub spec fn fields_of(number: Int, fields: [Field], details: [Detail]) -> [Field] {
  if detail_numbered(number, details) is some(detail) { detail.fields } else { fields }
}

pub spec fn options_of(number: Int, options: Options, details: [Detail]) -> Options {
  detail = detail_numbered(number, details) else return options
  Options {
    row_length: detail.row_length,
    direction: detail.direction,
    radix: detail.radix,
    ruler: detail.ruler,
    start: detail.start,
    end: detail.end,
    longest_run: detail.longest_run,
    style: options.style,
  }
}

// Nothing is wrong with the parts, unless some open into each other in a loop.
pub spec fn is_well_formed(fields: [Field], options: Options, details: [Detail]) -> Bool {
  titles_differ(details)
    and (every number in 0..count_parts(details) {
      is_valid(fields_of(number, fields, details), options_of(number, options, details))
    })
    and (every number in 0..count_parts(details) {
      every field in fields_of(number, fields, details) { is_filled(field, details) }
    })
    and every detail in details { is_opened(detail.title, fields, details) }
}

pub spec fn titles_differ(details: [Detail]) -> Bool {
  every i in 0..details.size {
    every j in 0..i { details[j].title != details[i].title }
  }
}

// If the field opens, it's exactly filled by its count of a detail with that title, at its scale.
pub spec fn is_filled(field: Field, details: [Detail]) -> Bool {
  opening = field.opens_into else return true
  opening.scale >= 1 and opening.count >= 1 and any detail in details {
    detail.title == opening.title
      and field.size * opening.scale == opening.count * length_of(detail)
  }
}

// A detail ends where the caller said, or else with its last field.
pub spec fn length_of(detail: Detail) -> Int {
  (detail.end else last_end(detail.fields, detail.start)) - detail.start
}

pub spec fn last_end(fields: [Field], start: Int) -> Int {
  claim start <= result and every field in fields { field.offset + field.size <= result }
  claim result == start or any field in fields { field.offset + field.size == result }

  last = fields.last() else return start
  max(last_end(fields[..fields.size - 1], start), last.offset + last.size)
}

// A field of some part opens into this title.
pub spec fn is_opened(title: Str, fields: [Field], details: [Detail]) -> Bool {
  any number in 0..count_parts(details) {
    any field in fields_of(number, fields, details) {
      field.opens_into is some(opening) and opening.title == title
    }
  }
}

// A link is the `opens_into` of a shape or a key entry. This one is the index of the detail that
// the field opens into, or none if it doesn't open.
pub spec fn field_opens_into(field: Field, link: Size?, details: [Detail]) -> Bool {
  opening = field.opens_into else return link is none
  link is some(index) and index < details.size and details[index].title == opening.title
}

// What the problem names is one of the caller's fields or details, and really has that fault. Of a
// loop, this only says that it names a detail.
pub spec fn is_fair(
  problem: Problem,
  fields: [Field],
  options: Options,
  details: [Detail],
) -> Bool {
  match problem {
    :no_size(id) | :outside(id) | :bad_name(id) | :overlap(id, _) | :bad_scale_or_count(id) => {
      number = number_of(id.detail?.index)
      own = options_of(number, options, details)
      detail_id_is_real(id.detail, details)
        and blames_fairly(
          problem,
          id.detail,
          fields_of(number, fields, details),
          own.start,
          own.end else (1 << 64),
        )
    }
    :bad_option(_, _) => not are_valid(options)
    :bad_detail_option(id, _, _) => detail_id_is_real(id, details)
      and not are_valid(options_of(number_of(id.index), options, details))
    :same_title(a, b) => detail_id_is_real(a, details)
      and detail_id_is_real(b, details)
      and a.index != b.index
      and a.title == b.title
    :unknown_title(id, title) => field_at(id, fields, details) is some(field)
      and field.opens_into is some(opening)
      and opening.title == title
      and every detail in details { detail.title != title }
    :misfit(misfit) =>
      field_at(misfit.field, fields, details) is some(field) and is_misfit(misfit, field, details)
    :opens_into_itself(id) => detail_id_is_real(id, details)
    :unreachable(id) => detail_id_is_real(id, details) and not is_opened(id.title, fields, details)
    :too_large => true
  }
}

// The four numbers are those of the field and its detail, and they don't agree.
pub spec fn is_misfit(misfit: Misfit, field: Field, details: [Detail]) -> Bool {
  field.opens_into is some(opening)
    and detail_id_is_real(misfit.detail, details)
    and opening.title == misfit.detail.title
    and (misfit.size, misfit.scale, misfit.count) == (field.size, opening.scale, opening.count)
    and misfit.length == length_of(details[misfit.detail.index])
    and misfit.size * misfit.scale != misfit.count * misfit.length
}

// The id has the index and the title of one of the details, or it's none for the record.
pub spec fn detail_id_is_real(id: DetailId?, details: [Detail]) -> Bool {
  detail = id else return true
  detail.index < details.size and details[detail.index].title == detail.title
}

spec fn field_at(id: FieldId, fields: [Field], details: [Detail]) -> Field? {
  own = fields_of(number_of(id.detail?.index), fields, details)
  if detail_id_is_real(id.detail, details) and is_id(id, id.detail, own) {
    own[id.index]
  } else {
    none
  }
}
