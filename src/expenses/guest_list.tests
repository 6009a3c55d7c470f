// What a guest list does to the bills. command/guests.tests has the option itself.

test "a guest's usual portions apply wherever a row gives them no mark" {
  guests = read_guest_list("Ann,The Smiths x2,Kit x0,5")
  expect guests.names == ["Ann", "The Smiths", "Kit"]
  for sharers in ["", "everyone", "everyone; kit", "kit; the smiths; ann"] {
    expect charges("Villa,7,Ann,{sharers}", guests) == ["Ann 200", "Kit 100", "The Smiths 400"]
  }

  expect charges("Wine,2,Ann,everyone; the smiths x1; Kit x0", guests)
    == ["Ann 100", "The Smiths 100"]
  expect charges("Wine,4,Ann,everyone; The Smiths = 1", guests)
    == ["Ann 200", "Kit 100", "The Smiths 100"]
  expect charges("Wine,2,Ann,Kit x3\nTea,3,Ann,Ann; Kit", guests) == ["Ann 200", "Kit 100"]
}
