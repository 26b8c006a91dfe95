test name_of {
  :sedge      => "sedge"
  :green_moss => "green moss"
  :red_moss   => "red moss"
  :heather    => "heather"
}

test "a core calls each plant what the field guide calls it" {
  (plant, sight) = each([
    (Plant.sedge, Sight.sedge),
    (:green_moss, :lawn),
    (:red_moss, :hummock),
    (:heather, :heath),
  ])
  expect name_of(plant) == sight.label.lower_ascii()
}
