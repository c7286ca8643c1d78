// There are more names than seats, so no two living griffins share one.
const names: List<Text> = [
  "Saffron", "Pippin", "Marigold", "Rufus", "Quince", "Barley", "Tansy", "Ember", "Fennel", "Clove",
  "Sorrel", "Juniper", "Madder", "Bramble", "Topaz", "Nutmeg", "Garnet", "Sesame", "Poppy", "Fig",
  "Caraway", "Medlar", "Sumac", "Teasel", "Amber", "Damson", "Ginger", "Yarrow", "Cumin", "Russet",
  "Anise", "Burdock", "Comfrey", "Paprika", "Linnet",
]

pub fn numbered(number: Int) -> Text { names[number % names.size] }
