import ./typesetter { Pages }

// Each page has a column of text from 100 to 700 down and 100 to 400 across, which is the same on
// them all, and whatever `add` puts around it. Returns the text that's found to be repeated.
fn repeated_on(count: Size, add: fn(edit Pages)) -> List<Text> {
  pages = List.filled_by(count, index => {
    var page = Pages { page: index + 1 }
    page.fill(100.0, 100.0, 300.0, 50, "body")
    add(edit page)
    Page { number: page.page, blocks: blocks.find(page.words) }
  })

  ids = find_repeated(pages, 10.0).keys().sorted_by(id => (id.page, id.block))
  ids.map(id => pages[id.page].blocks[id.block].text())
}

test "text is found in any of the four margins" {
  (left, top) = each((200.0, 60.0), (200.0, 730.0), (30.0, 300.0), (420.0, 300.0))
  expect repeated_on(2, (edit page) => page.put_line(left, top, "On Rivers"))
    == ["On Rivers", "On Rivers"]
}

test "it has to be on more than half of the pages, and on at least two" {
  (count, with_head, found) = each((1, 1, 0), (2, 1, 0), (3, 2, 2), (4, 2, 0), (4, 3, 3))
  heads = repeated_on(count, (edit page) => {
    if page.page <= with_head { page.put_line(200.0, 60.0, "On Rivers") }
  })

  expect heads.size == found
}

// Bit n of `pages_with_head` says whether page n + 1 has it.
test "whichever pages have a head, it's judged by all the pages, by the even and by the odd" {
  count = each(5, 6, 9)
  for pages_with_head in 0..(1 << count) {
    numbers = List.filled_by(count, index => index + 1)
    with_head = numbers.filter(number => (pages_with_head >> (number - 1)) % 2 == 1)
    even = with_head.count(number => number % 2 == 0)
    odd = with_head.size - even
    is_repeated = 2 * with_head.size > count
      or (even >= 3 and 2 * even > count / 2)
      or (odd >= 3 and 2 * odd > count - count / 2)
    pages = numbers.map(number => {
      var page = Pages { page: number }
      page.put_column(100.0, 400.0, 100.0, 12, "L")
      if with_head.has(number) { page.put_line(200.0, 60.0, "Okafor") }
      Page { number, blocks: blocks.find(page.words) }
    })

    expect find_repeated(pages, 10.0).size == if is_repeated { with_head.size } else { 0 }
  }
}

test "three of six even pages aren't most of them" {
  (last, found) = each((6, 0), (8, 4))
  heads = repeated_on(12, (edit page) => {
    if page.page % 2 == 0 and page.page <= last { page.put_line(200.0, 60.0, "Okafor") }
  })

  expect heads.size == found
}

test "alternating heads may have the page's number, and each its own place" {
  heads = repeated_on(6, (edit page) => {
    if page.page % 2 == 0 {
      page.put_line(100.0, 60.0, "{page.page} Okafor")
    } else {
      page.put_line(350.0, 20.0, "Rivers {page.page}")
    }
  })

  expect heads == ["Rivers 1", "2 Okafor", "Rivers 3", "4 Okafor", "Rivers 5", "6 Okafor"]
}

test "a page's number counts as repeated, in whichever corner it is" {
  footers = repeated_on(3, (edit page) => {
    page.put_line(if page.page == 2 { 100.0 } else { 330.0 }, 730.0, "Page {page.page + 8} of 30")
  })

  expect footers == ["Page 9 of 30", "Page 10 of 30", "Page 11 of 30"]
}

test "numbers that don't count the pages make the text different" {
  expect repeated_on(3, (edit page) => page.put_line(100.0, 730.0, "Total {page.page * 7}"))
    .is_empty()
}

test "at the side, a number is the page's own only if it's arabic and keeps step with the pages" {
  (numbers, found) = each((["7", "8", "9"], 3), (["2", "4", "6"], 0), (["I", "II", "III"], 0))
  expect repeated_on(3, (edit page) => page.put_line(30.0, 300.0, numbers[page.page - 1])).size
    == found
}

test "numbers that jump with the file's count toward most pages, along with those that count on" {
  pages = [(10, 10), (20, 20), (30, 30), (31, 50), (32, 51)].map(((number, printed)) => {
    var page = Pages { page: number }
    page.put_column(100.0, 400.0, 100.0, 12, "L")
    page.put_line(200.0, 60.0, "Okafor {printed}")
    Page { number, blocks: blocks.find(page.words) }
  })

  expect find_repeated(pages, 10.0).size == 5
}

test "a heading that counts along with the pages isn't repeated" {
  expect repeated_on(3, (edit page) => page.put_line(100.0, 60.0, "Exercise {page.page}", 16.0))
    .is_empty()
}

test "the same text in different margins isn't repeated" {
  heads = repeated_on(2, (edit page) => {
    page.put_line(200.0, if page.page == 1 { 60.0 } else { 730.0 }, "On Rivers")
  })

  expect heads.is_empty()
}

test "a scan may shift a little, but a refrain that ends each page somewhere else is text" {
  (shift, found) = each((9.0, 3), (80.0, 0))
  lines =
    repeated_on(3, (edit page) => page.put_line(100.0, 730.0 + shift * F64(page.page), "Flow on"))
  expect lines.size == found
}

test "a short line at the edge of the text isn't in the margin" {
  lines = repeated_on(3, (edit page) => {
    page.put_line(100.0, 720.0, "Proof")
    page.fill(100.0, 750.0, 300.0, 30, "body")
  })

  expect lines.is_empty()
}
