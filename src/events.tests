import ./samples { page_of }

// Returns each event in a wave's list, as its round and what happens.
fn wave_list(rows: [Str], wave: u32) -> List<Text> {
  (page, plan) = page_of(rows)
  catalog = Catalog.of(page) else panic("the page is an ordinary one")
  format = catalog.format
  var tables = Tables(catalog, 2), listed = List<Text>(), round = 0
  _ = tables.add(catalog, plan)
  start = tables.add(catalog, plan)
  var link = link_of(tables.events[start + wave])
  while link != no_link {
    place = Int(link & format.place_mask)
    payload = payload_of(tables.events[start + place])
    round += link >> format.place_bits
    if payload & priority_mask != 0 {
      listed.push("{round}: {page.files[place - catalog.first_arrival].name} arrives")
    }

    if payload >> format.wave_shift != 0 {
      file = page.files[catalog.revealers[(payload >> format.wave_shift) - first_revealed_wave]]
      listed.push(
        "{round}: {file.name} {if payload & comes_twice != 0 { "may queue" } else { "queues" }}"
      )
    }

    link = link_of(tables.events[start + place])
  }

  listed
}

const index = "index,document,40,1,,yes,,"

test "a wave lists its files by the rounds that they take" {
  rows = [
    index,
    "a,image,10,1,index,no,low,",
    "b,font,33,1,index,no,high,",
    "c,data,20,1,index,no,,",
  ]
  expect wave_list(rows, document_wave) == ["10: index arrives", "10: index queues"]
  expect wave_list(rows, early_wave) == []
  expect wave_list(rows, first_revealed_wave)
    == ["3: b arrives", "5: c arrives", "5: c queues", "10: a arrives"]
}

test "an early fetch queues once all that leads to it has arrived" {
  rows = [
    index,
    "a,script,8,1,index,yes,,yes",
    "b,script,4,1,a,yes,,yes",
    "c,script,20,1,index,yes,,",
    "d,script,12,1,c,yes,,yes",
  ]
  expect wave_list(rows, early_wave) == [
    "1: b arrives", "2: a arrives", "2: a queues", "2: b queues", "3: d arrives", "3: d may queue",
  ]
  expect wave_list(rows, first_revealed_wave) == ["5: c arrives", "5: c queues", "5: d may queue"]
}

test "some pages have no catalog" {
  row = each("b,data,1,1,a,no,,", "b,data,1,999999999,index,no,,")
  (page, _) = page_of([index, "a,image,1,1,index,no,,", row])
  expect Catalog.of(page) is none
}
