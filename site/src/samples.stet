// Recipes to try the page on.

import ./rules/kitchen { Card }

pub data Sample { key emoji: Text, card: Card }

pub const samples: List<Sample> = [
  Sample { emoji: "🥞", card: pancakes },
  Sample { emoji: "🎂", card: cake },
  Sample { emoji: "🍝", card: meatballs },
  Sample { emoji: "🫖", card: scones },
]

const pancakes = Card {
  title: "Nana's buttermilk pancakes",
  ingredients: """
    2 cups flour
    2 tbsp sugar
    2 tsp baking powder
    1/2 tsp baking soda
    1/2 tsp salt
    2 cups buttermilk
    2 eggs
    1/4 cup butter, melted
    """,
  method: """
    Whisk the flour, sugar, baking powder, soda and salt.
    Beat the eggs into the buttermilk, and stir in the butter.
    Fold the wet into the dry. Leave the lumps!
    Cook on a hot griddle, and flip when the bubbles stay open.
    """,
}

const cake = Card {
  title: "Birthday cake",
  ingredients: """
    1 stick butter, softened
    1 cup sugar
    3 eggs
    2 cups flour
    2 tsp baking powder
    3/4 cup milk
    1 tsp vanilla

    For the frosting:
    1/2 cup butter
    2 cups powdered sugar
    1/4 cup cocoa
    """,
  method: """
    Heat the oven to 350°F, and line two 8-inch pans.
    Cream the butter and sugar, then beat in the eggs and vanilla.
    Fold in the flour and baking powder, taking turns with the milk.
    Bake for 25 minutes, and let it cool.
    Beat the frosting until it's fluffy, and spread it on thick.
    """,
}

const meatballs = Card {
  title: "Sunday meatballs",
  ingredients: """
    1 lb ground beef
    1 cup breadcrumbs
    1/3 cup milk
    1 egg
    1/2 cup grated parmesan
    2 cloves garlic, minced
    1 tsp salt
    2 tbsp olive oil, for frying
    """,
  method: """
    Soak the breadcrumbs in the milk for 10 minutes.
    Mix in the beef, egg, parmesan, garlic and salt with your hands.
    Roll into 16 balls, and fry in the oil until cooked through.
    """,
}

const scones = Card {
  title: "Aunt Morag's scones",
  ingredients: """
    350 g self-raising flour
    85 g cold butter, cubed
    3 tbsp caster sugar
    175 ml milk
    75 g sultanas
    1 egg, beaten, to glaze
    """,
  method: """
    Rub the butter into the flour, and stir in the sugar and sultanas.
    Add the milk, pat out 3 cm thick, and cut into rounds.
    Brush with egg, and bake at 220°C for 12 minutes.
    """,
}
