# Reviews

## 2027-01-09, at 64207ca

I tried about 150 ways of writing a line, the sweetened milk box beside other rules, and 4,000
random recipes with corrections and methods, of which none panicked. On the page I tried a reload,
two tabs, removing a recipe and getting it back, a change of diet after a yes about a label, and 100
lines with 100 steps. Nothing was lost, and I saw no claim broken. I didn't try printing.

Each bug was seen on the page. She avoids eggs and dairy, and says no to all that she isn't said to
have. A stroke with spaces round it separates lines.

### Bugs, worst first

1. **Ticking the box takes off two fifths of the powdered sugar, or adds more than half.**
   - Input: "1 lb powdered sugar / 1/2 cup butter / 1/4 cup milk", not cooked, with the butter beaten
     with sugar. She has soy milk and dairy-free butter, and has ticked the box.
   - Right: a quarter cup of milk takes off ½ tsp, so she still needs about a pound, which is 3¾ cups
     at the usual 120 g a cup.
   - Got: "2¼ cups powdered sugar", which is about 270 g of her 454 g, with no warning.
   - The other way round, "300 g flour / 2 cups icing sugar / 250 ml milk", baked until it rises,
     should have about 235 g. It gets "390 g icing sugar", and "There's less sugar".

2. **A flavoring oil is multiplied to make up the fat.**
   - Input: "2 cups flour / 1 cup sugar / 3 eggs / 1/2 tsp orange oil", baked until it rises, with the
     eggs stirred in. She has liquid from canned chickpeas, and vegetable oil.
   - Right: the orange oil stays at ½ tsp, since it's there for its taste and is very strong. The fat
     is made up with plain oil, or she's told that there's less.
   - Got: "1 tbsp + 1 tsp orange oil", eight times as much, in the list and the step. She's never
     asked about vegetable oil, and the differences say nothing of the taste.
   - "2 cups flour / 1 cup sugar / 1/2 cup butter / 1/4 tsp cinnamon oil", baked flat, with the butter
     melted and nothing in the cupboard, gets "½ cup minus 1 tbsp cinnamon oil". That's 84 times as
     much, and unsafe to eat.

3. **A line whose first choice is dairy is kept with no warning.**
   - Input: "1 cup whole or almond milk", "1 cup 2% or oat milk", "1/2 cup heavy or coconut cream" or
     "1/2 cup unsalted or vegan butter".
   - Right: it's replaced or has a warning, as "1 cup milk or almond milk" and "1 cup coconut milk or
     cream" do. README.md lets a known word hide a food, but these lines plainly offer dairy.
   - Got: each is kept as written under "Rewritten to avoid egg and dairy", and she's told "None of
     the lines needed replacing".

4. **Sugar comes off what's for dusting, and not off the batter's.**
   - Input: "200 g flour / 50 g sugar / 300 ml milk / 100 g icing sugar, to dust", poured onto a hot
     pan. She has soy milk, and has ticked the box.
   - Right: 40 g sugar, with the icing sugar as written, which is what "for dusting" gives. The ticket
     leaves alone sugar that stays out of the balance, and README.md keeps out a line that's all "to
     serve", "for drizzling" or the like.
   - Got: "50 g sugar" and "90 g icing sugar, to dust". The same goes for "to garnish", "to top" and
     "to sprinkle".
   - Without the box, "2 cups flour / 2 eggs / 1 cup milk / 3 tbsp olive oil, to drizzle", baked until
     it rises, with chickpea liquid, almond milk and vegetable oil, gets "3 tbsp + 1 tsp olive oil, to
     drizzle" to make up the batter's fat.

5. **A step tells her to leave out the very thing that she's making.**
   - Input: "1 cup butter / 4 cups powdered sugar", not cooked, with dairy-free butter, and the step
     "Spread the buttercream over the cake."
   - Right: the step stays, or is marked, since this buttercream has no dairy. README.md strikes out
     an avoided food that has no line, but nobody could follow this.
   - Got: "Spread the buttercream (leave this out) over the cake." The same goes for "Cut the fudge
     into squares", and for a flan's caramel of sugar and water.
   - Words that aren't the food go too: "Line a Swiss (leave this out) roll tin", and beside replaced
     eggs, "Fry the scallion whites" becomes "Fry the scallion flax egg".

6. **A dry powder is taken for a liquid.**
   - Input: "4 cups flour / 1/2 cup skim milk powder / 1 1/2 cups water / 2 tsp yeast", kneaded, with
     the milk stirred in. She has soy milk.
   - Right: the dough has as much liquid as before, or she's told that it's wetter.
   - Got: "½ cup soy milk" and all of the water, which is a third more liquid, and no word of it.
     "Dried skim milk" and "powdered buttermilk" are read as liquids too.
   - "1 cup flour / 2 cups sugar / 4 eggs / 1 tbsp instant espresso powder", baked flat, with ground
     flaxseed, has its espresso powder cut to 1½ tsp to make the batter less wet.

### For the owner to decide

README.md or the last closing note names these gaps. I tried each, and each could hurt.

- **Possible dairy or egg, with no warning.** "2 cups potatoes, mashed" and "1 cup powdered coconut
  milk" are kept. So is "2 cups potato mashed in milk" once it's corrected to vegetables. The steps
  "Pour eggnog over it", "Brush with béchamel" and "Boil the fresh spaghetti" aren't marked.
- **Steps that disagree with the list.** When "1/4 cup sugar" is cut, "Dust with 2 tbsp icing sugar"
  becomes 1 tbsp + 2 tsp. "Add the sugar (1 cup, sifted)" keeps its old amount, unmarked.
- **The wrong replacement.** "3 eggs, just the yolks" is replaced as three whole eggs. "2 tbsp custard
  powder" becomes 2 tbsp of made custard, and "1 graham cracker pie crust" a plain crust.
- **A garbled step.** "Butter and eggs should be cold" becomes "Grease and flax egg should be cold".
- **A line that vanishes.** "For the topping whipped cream", as the last line, is taken for a heading,
  and is nowhere in the new recipe.

These aren't named, but an owner could have wanted them.

- "1/2 pkg (4 oz) cream cheese" is read as 2 oz, with no warning. It usually means 4 oz, which is half
  of an 8 oz pack.
- "1st layer:" and "2nd layer:" don't start parts, so the layers are balanced as one, and the sugar
  can come off the wrong one. Each has only the warning for an unknown ingredient.
- A double click on "No" also answers the next question, and that's remembered for every recipe. One
  on "Yes, I do" counts once.
