// The sixty women. A woman's number is also the number of her bead and of her desk.
pub const headcount = 60

pub type Woman = Int where 0 <= it < headcount

pub data Profile { name: Text, pigment: Text, color: Text }

pub fn profile(woman: Woman) -> read Profile { profiles[woman] }

// They sit in the order of the color wheel, so that neighbors' washes mix without turning to mud.
const profiles = [
  Profile { name: "Ada", pigment: "alizarin", color: "#b81f3e" },
  Profile { name: "Bernice", pigment: "carmine", color: "#d0203f" },
  Profile { name: "Consuelo", pigment: "scarlet lake", color: "#e5303a" },
  Profile { name: "Dolores", pigment: "cadmium red", color: "#dd3a26" },
  Profile { name: "Edith", pigment: "vermilion", color: "#f04e2a" },
  Profile { name: "Fumiko", pigment: "coral", color: "#f5735a" },
  Profile { name: "Gladys", pigment: "Venetian red", color: "#bf4a32" },
  Profile { name: "Hattie", pigment: "burnt sienna", color: "#c4622d" },
  Profile { name: "Imogen", pigment: "red lead", color: "#f4692a" },
  Profile { name: "Josephine", pigment: "cadmium orange", color: "#f5841f" },
  Profile { name: "Kamala", pigment: "apricot", color: "#f5a05a" },
  Profile { name: "Lucille", pigment: "raw sienna", color: "#d18a2c" },
  Profile { name: "Mabel", pigment: "saffron", color: "#f7a416" },
  Profile { name: "Nadia", pigment: "yellow ochre", color: "#d9a327" },
  Profile { name: "Odessa", pigment: "gamboge", color: "#f2b50f" },
  Profile { name: "Pearl", pigment: "Naples yellow", color: "#efc44f" },
  Profile { name: "Queenie", pigment: "aureolin", color: "#ecc915" },
  Profile { name: "Rosalind", pigment: "lemon yellow", color: "#dfd02a" },
  Profile { name: "Sadie", pigment: "green gold", color: "#b9b51f" },
  Profile { name: "Thelma", pigment: "chartreuse", color: "#a5c425" },
  Profile { name: "Una", pigment: "olive", color: "#839a2b" },
  Profile { name: "Vera", pigment: "leaf green", color: "#79b932" },
  Profile { name: "Wilhelmina", pigment: "sap green", color: "#569a2e" },
  Profile { name: "Ximena", pigment: "terre verte", color: "#6fae6a" },
  Profile { name: "Yolanda", pigment: "Hooker's green", color: "#2f8a43" },
  Profile { name: "Zora", pigment: "emerald", color: "#22ad5c" },
  Profile { name: "Alma", pigment: "malachite", color: "#39bd84" },
  Profile { name: "Beatrice", pigment: "viridian", color: "#12917a" },
  Profile { name: "Clementine", pigment: "celadon", color: "#63c2a5" },
  Profile { name: "Dinah", pigment: "verdigris", color: "#22b0a0" },
  Profile { name: "Eunice", pigment: "cobalt teal", color: "#17b5b8" },
  Profile { name: "Frances", pigment: "peacock", color: "#0e8c9e" },
  Profile { name: "Geraldine", pigment: "turquoise", color: "#2cbbd6" },
  Profile { name: "Hazel", pigment: "manganese blue", color: "#19a3d6" },
  Profile { name: "Ida", pigment: "cerulean", color: "#2a8fd0" },
  Profile { name: "June", pigment: "sky blue", color: "#62b1ea" },
  Profile { name: "Kay", pigment: "Prussian blue", color: "#1b5c96" },
  Profile { name: "Lorraine", pigment: "azurite", color: "#2675cf" },
  Profile { name: "Minnie", pigment: "cobalt blue", color: "#2260c4" },
  Profile { name: "Nell", pigment: "cornflower", color: "#6690ea" },
  Profile { name: "Opal", pigment: "ultramarine", color: "#2f48c8" },
  Profile { name: "Philippa", pigment: "indigo", color: "#353c8f" },
  Profile { name: "Ruth", pigment: "smalt", color: "#5558cf" },
  Profile { name: "Sylvia", pigment: "periwinkle", color: "#8782e6" },
  Profile { name: "Tess", pigment: "dioxazine", color: "#5c35ad" },
  Profile { name: "Ursula", pigment: "lavender", color: "#a07fdf" },
  Profile { name: "Viola", pigment: "amethyst", color: "#854ac9" },
  Profile { name: "Winifred", pigment: "manganese violet", color: "#8434a8" },
  Profile { name: "Yvonne", pigment: "lilac", color: "#bd7cd8" },
  Profile { name: "Zelda", pigment: "cobalt violet", color: "#ac45bd" },
  Profile { name: "Agnes", pigment: "Tyrian purple", color: "#8c2683" },
  Profile { name: "Blanche", pigment: "orchid", color: "#d467c6" },
  Profile { name: "Cora", pigment: "magenta", color: "#cb2c9d" },
  Profile { name: "Delphine", pigment: "mulberry", color: "#a52a70" },
  Profile { name: "Esther", pigment: "opera rose", color: "#f0479f" },
  Profile { name: "Flora", pigment: "shell pink", color: "#f288b4" },
  Profile { name: "Greta", pigment: "quinacridone rose", color: "#dc2c76" },
  Profile { name: "Harriet", pigment: "rose madder", color: "#e3527f" },
  Profile { name: "Inez", pigment: "potter's pink", color: "#d57787" },
  Profile { name: "Jean", pigment: "crimson lake", color: "#c51f52" },
]

test "each woman has a name and a pigment of her own" {
  expect profiles.size == 60
  expect Set.of(profiles.map(her => her.name)).size == 60
  expect Set.of(profiles.map(her => her.pigment)).size == 60
  expect Set.of(profiles.map(her => her.color)).size == 60
}
