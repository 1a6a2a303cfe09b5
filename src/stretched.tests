// A justified line is read whole, and with its paragraph.
import ./readings { reading_of }
import ./typesetter { Pages }

test "a stretched line is whole at the top of a column, above a short line and a heading" {
  var pages = Pages {}
  top_line = "version 72-107, permanently 118-178, authorizes 189-239, you 250-268, to 279-288"
  pages.put_measured(76.0, top_line, 12.0)
  pages.put_measured(90.0, "choose 72-105, that 108-126, version. 129-167", 12.0)
  pages.put_measured(115.0, "Rights 72-111", 14.0)
  pages.put_column(72.0, 288.0, 141.0, 3, "L", 12.0)
  pages.put_column(324.0, 540.0, 76.0, 8, "R", 12.0)
  expect reading_of(pages)
    == "version permanently authorizes you to choose that version. | Rights | La Lb Lc | "
      + "Ra Rb Rc Rd Re Rf Rg Rh"
}

test "stretched lines in a row are whole, and in the block of their paragraph" {
  var pages = Pages {}
  pages.put_measured(76.0, "distribution 72-118, of 132-140, derivative 154-194, or 208-216")
  pages.put_measured(
    88.0,
    "collective 72-110, works 120-144, based 153-176, on 185-195, the 204-216",
  )
  pages.put_measured(100.0, "Library. 72-104")
  pages.put_column(72.0, 216.0, 112.0, 3, "L")
  pages.put_column(234.0, 378.0, 76.0, 6, "R")
  expect reading_of(pages)
    == "distribution of derivative or collective works based on the Library. La Lb Lc | "
      + "Ra Rb Rc Rd Re Rf"
}

test "stretched lines are whole at the foot of a column" {
  var pages = Pages {}
  pages.put_column(72.0, 216.0, 76.0, 6, "L")
  pages.put_column(234.0, 378.0, 76.0, 3, "R")
  pages.put_measured(112.0, "Contributions. 234-353")
  pages.put_measured(124.0, "You 244-260, may 273-290, add 302-317, Your 329-349, own 361-378")
  pages.put_measured(136.0, "copyright 234-272, statement 286-324, to 337-345, Your 359-378")
  expect reading_of(pages)
    == "La Lb Lc Ld Le Lf | "
      + "Ra Rb Rc Contributions. You may add Your own copyright statement to Your"
}

test "a gutter parts two columns, though it's narrower than their stretched spaces" {
  var pages = Pages {}
  pages.put_measured(76.0, "published 72-115, by 130-141, the 156-169, Free 184-204")
  pages.put_measured(76.0, "problems 214-251, or 264-272, concerns. 285-318, See 332-346")
  pages.put_measured(88.0, "Foundation. 72-125, below. 214-245")
  pages.put_column(72.0, 204.0, 100.0, 4, "L")
  pages.put_column(214.0, 346.0, 100.0, 4, "R")
  expect reading_of(pages)
    == "published by the Free Foundation. La Lb Lc Ld | problems or concerns. See below. Ra Rb Rc Rd"
}
