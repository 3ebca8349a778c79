fn variant_count(text: Str, may_swap_colors: Bool) -> Int {
  Shape(drawing.parse(text), may_swap_colors).variants.size
}

test variant_count {
  "XX/O.", true   => 16
  "XX/O.", false  => 8
  "XX/X.", true   => 8
  "XO", true      => 4  // Swapping its colors is the same as mirroring it.
  "XO/OX", true   => 2
  "X", true       => 2
  "X??/???", true => 2  // Wildcards around it don't spoil the symmetry.
  "../..", true   => 1
}

fn place_count(text: Str) -> Int {
  Shape(drawing.parse(text), false).variants
    .sum(variant => variant.origins.sum(row => row.count_ones()))
}

test place_count {
  "X"                  => 256
  "?X??"               => 256
  "XX"                 => 480
  "#X"                 => 60  // A corner is on two edges, and is still one place.
  "#?X"                => 60
  "##/#X"              => 4
  "###/#XO"            => 8
  "#X???????????????#" => 60
}
