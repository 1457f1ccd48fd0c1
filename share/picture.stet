// The drawing that stands for a dish. Each is a file of the same name in site/public/pictures.
pub table Picture | label: Str {
  rice            | "Rice"
  noodles         | "Fried noodles"
  soup            | "Noodle soup"
  curry           | "Curry"
  skewers         | "Skewers"
  dumplings       | "Dumplings"
  griddle         | "From the griddle"
  fish            | "Fish"
  dessert         | "Dessert"
  drink           | "Drink"
}
