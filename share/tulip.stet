// How a variety is described. A form shows the message that follows each `where`.

pub type Name = Text
  where not it.is_blank() and it.char_count() <= 60, "Enter a name of up to 60 characters."

pub type Story = Text where it.char_count() <= 1_000, "Keep the story to 1,000 characters."

pub type Introduced = Int where 1000 <= it <= 9999, "Enter a year, such as 1620."

// A variety's flame is the second color that streaks its petals.
pub data Profile {
  name: Name,
  group: Group = :broken,
  introduced: Introduced? = none,
  story: Story = "",
  petal: Color = :ivory,
  flame: Color? = none,
}

// The outline that a variety is drawn with.
pub type Shape = cup | pointed | ruffled | full

pub table Group | label: Str      | shape: Shape {
  broken        | "Broken"        | :cup
  breeder       | "Breeder"       | :cup
  duc_van_tol   | "Duc van Tol"   | :pointed
  single_early  | "Single early"  | :cup
  single_late   | "Single late"   | :cup
  double        | "Double"        | :full
  triumph       | "Triumph"       | :cup
  darwin        | "Darwin"        | :cup
  lily_flowered | "Lily-flowered" | :pointed
  fringed       | "Fringed"       | :ruffled
  parrot        | "Parrot"        | :ruffled
  viridiflora   | "Viridiflora"   | :cup
  species       | "Species"       | :pointed
  other         | "Other"         | :cup
}

pub table Color | label: Str | paint: Literal {
  ivory         | "Ivory"    | "#f7efdc"
  yellow        | "Yellow"   | "#f2c53d"
  orange        | "Orange"   | "#e8843a"
  scarlet       | "Scarlet"  | "#d8382e"
  crimson       | "Crimson"  | "#a81c3c"
  pink          | "Pink"     | "#eb9bb4"
  lilac         | "Lilac"    | "#b79ad1"
  purple        | "Purple"   | "#6b2d70"
  bronze        | "Bronze"   | "#a8683a"
  mahogany      | "Mahogany" | "#5e2420"
  black         | "Black"    | "#35202f"
  green         | "Green"    | "#7fa356"
}
