# Reviews

## 2027-01-09, at 64207ca

I tried about 150 ways of writing a line, the sweetened milk box beside other rules, and 4,000
random recipes with corrections and methods, of which none panicked. On the page I tried a reload,
two tabs, removing a recipe and getting it back, a change of diet after a yes about a label, and 100
lines with 100 steps. Nothing was lost, and I saw no claim broken. I didn't try printing.

Each bug was seen on the page. She avoids eggs and dairy, and says no to all that she isn't said to
have. A stroke with spaces round it separates lines.

### Bugs, worst first

1. **Ticking the box takes off two fifths of the powdered sugar, or adds more than half.**
   - Input: "1 lb powdered sugar / 1/2 cup butter / 1/4 cup milk", not cooked, with the butter beaten
     with sugar. She has soy milk and dairy-free butter, and has ticked the box.
   - Right: a quarter cup of milk takes off ½ tsp, so she still needs about a pound, which is 3¾ cups
     at the usual 120 g a cup.
   - Got: "2¼ cups powdered sugar", which is about 270 g of her 454 g, with no warning.
   - The other way round, "300 g flour / 2 cups icing sugar / 250 ml milk", baked until it rises,
     should have about 235 g. It gets "390 g icing sugar", and "There's less sugar".

2. **A flavoring oil is multiplied to make up the fat.**
   - Input: "2 cups flour / 1 cup sugar / 3 eggs / 1/2 tsp orange oil", baked until it rises, with the
     eggs stirred in. She has liquid from canned chickpeas, and vegetable oil.
   - Right: the orange oil stays at ½ tsp, since it's there for its taste and is very strong. The fat
     is made up with plain oil, or she's told that there's less.
   - Got: "1 tbsp + 1 tsp orange oil", eight times as much, in the list and the step. She's never
     asked about vegetable oil, and the differences say nothing of the taste.
   - "2 cups flour / 1 cup sugar / 1/2 cup butter / 1/4 tsp cinnamon oil", baked flat, with the butter
     melted and nothing in the cupboard, gets "½ cup minus 1 tbsp cinnamon oil". That's 84 times as
     much, and unsafe to eat.

3. **A line whose first choice is dairy is kept with no warning.**
   - Input: "1 cup whole or almond milk", "1 cup 2% or oat milk", "1/2 cup heavy or coconut cream" or
     "1/2 cup unsalted or vegan butter".
   - Right: it's replaced or has a warning, as "1 cup milk or almond milk" and "1 cup coconut milk or
     cream" do. README.md lets a known word hide a food, but these lines plainly offer dairy.
   - Got: each is kept as written under "Rewritten to avoid egg and dairy", and she's told "None of
     the lines needed replacing".

4. **Sugar comes off what's for dusting, and not off the batter's.**
   - Input: "200 g flour / 50 g sugar / 300 ml milk / 100 g icing sugar, to dust", poured onto a hot
     pan. She has soy milk, and has ticked the box.
   - Right: 40 g sugar, with the icing sugar as written, which is what "for dusting" gives. The ticket
     leaves alone sugar that stays out of the balance, and README.md keeps out a line that's all "to
     serve", "for drizzling" or the like.
   - Got: "50 g sugar" and "90 g icing sugar, to dust". The same goes for "to garnish", "to top" and
     "to sprinkle".
   - Without the box, "2 cups flour / 2 eggs / 1 cup milk / 3 tbsp olive oil, to drizzle", baked until
     it rises, with chickpea liquid, almond milk and vegetable oil, gets "3 tbsp + 1 tsp olive oil, to
     drizzle" to make up the batter's fat.

5. **A step tells her to leave out the very thing that she's making.**
   - Input: "1 cup butter / 4 cups powdered sugar", not cooked, with dairy-free butter, and the step
     "Spread the buttercream over the cake."
   - Right: the step stays, or is marked, since this buttercream has no dairy. README.md strikes out
     an avoided food that has no line, but nobody could follow this.
   - Got: "Spread the buttercream (leave this out) over the cake." The same goes for "Cut the fudge
     into squares", and for a flan's caramel of sugar and water.
   - Words that aren't the food go too: "Line a Swiss (leave this out) roll tin", and beside replaced
     eggs, "Fry the scallion whites" becomes "Fry the scallion flax egg".

6. **A dry powder is taken for a liquid.**
   - Input: "4 cups flour / 1/2 cup skim milk powder / 1 1/2 cups water / 2 tsp yeast", kneaded, with
     the milk stirred in. She has soy milk.
   - Right: the dough has as much liquid as before, or she's told that it's wetter.
   - Got: "½ cup soy milk" and all of the water, which is a third more liquid, and no word of it.
     "Dried skim milk" and "powdered buttermilk" are read as liquids too.
   - "1 cup flour / 2 cups sugar / 4 eggs / 1 tbsp instant espresso powder", baked flat, with ground
     flaxseed, has its espresso powder cut to 1½ tsp to make the batter less wet.

### For the owner to decide

README.md or the last closing note names these gaps. I tried each, and each could hurt.

- **Possible dairy or egg, with no warning.** "2 cups potatoes, mashed" and "1 cup powdered coconut
  milk" are kept. So is "2 cups potato mashed in milk" once it's corrected to vegetables. The steps
  "Pour eggnog over it", "Brush with béchamel" and "Boil the fresh spaghetti" aren't marked.
- **Steps that disagree with the list.** When "1/4 cup sugar" is cut, "Dust with 2 tbsp icing sugar"
  becomes 1 tbsp + 2 tsp. "Add the sugar (1 cup, sifted)" keeps its old amount, unmarked.
- **The wrong replacement.** "3 eggs, just the yolks" is replaced as three whole eggs. "2 tbsp custard
  powder" becomes 2 tbsp of made custard, and "1 graham cracker pie crust" a plain crust.
- **A garbled step.** "Butter and eggs should be cold" becomes "Grease and flax egg should be cold".
- **A line that vanishes.** "For the topping whipped cream", as the last line, is taken for a heading,
  and is nowhere in the new recipe.

These aren't named, but an owner could have wanted them.

- "1/2 pkg (4 oz) cream cheese" is read as 2 oz, with no warning. It usually means 4 oz, which is half
  of an 8 oz pack.
- "1st layer:" and "2nd layer:" don't start parts, so the layers are balanced as one, and the sugar
  can come off the wrong one. Each has only the warning for an unknown ingredient.
- A double click on "No" also answers the next question, and that's remembered for every recipe. One
  on "Yes, I do" counts once.

## 2027-01-09, a second look, at 4d140be

I looked where the review above didn't: printing in light and dark mode, a 320 px screen, full or
damaged storage, the other six foods, editing a recipe after answering, and pasted methods. I also
tried about 150 more lines and 50 whole recipes. The print was sound, no screen ran too wide, and
nothing panicked. Full storage gets a notice, and damaged data is set aside. The code hasn't
changed, so the six bugs above are still open.

Each bug was seen on the built page in Chromium. The inputs are written as above.

### Bugs, worst first

1. **Sourdough starter is kept for someone who avoids gluten.**
   - Input: "2 cups flour / 1 cup sourdough starter / 1 cup water", kneaded. She avoids gluten too,
     and has gluten-free flour blend.
   - Right: the starter is left out or has a warning, since it's half wheat flour. The page knows the
     name, and README.md says that the table takes the careful view.
   - Got: "1 cup sourdough starter" under "Rewritten to avoid egg, dairy and gluten", with no warning
     in the list or the step.

2. **A step says to leave out the milk that the list has just replaced.**
   - Input: "1 can (15 oz) pumpkin / 3/4 cup sugar / 1 can (12 oz) evaporated milk", cooked gently
     until it sets, with the step "Gradually stir in the milk." She has canned coconut milk.
   - Right: the step names the coconut milk, or is marked. README.md strikes out a food that has no
     line, but this has one, and it's the pie's only liquid.
   - Got: 1⅓ cups canned coconut milk in the list, and "Gradually stir in the milk (leave this out)."
     The same goes for "the milk" beside condensed milk or buttermilk, and "the cream" beside sour
     cream.

3. **Separated eggs lose a job that's neither covered nor listed.**
   - Input: "1 cup sugar / 1 1/2 cups water / 1/2 cup lemon juice / 3 eggs, separated", cooked gently
     until it sets, with the steps "Stir in the yolks and cook until thick. / Beat the whites until
     stiff." She has cornstarch, liquid from canned chickpeas, and vegetable oil.
   - Right: the yolks' thickening and the whites' foam are each covered or listed as lost, as SPEC.md
     says. At the least, she's told to give them a line each.
   - Got: one question, which takes one answer. "Stirred or beaten in" gives "Beat the cornstarch
     slurry until stiff" and "2 of 2 jobs covered". "Whipped until it holds peaks" gives "Stir in the
     chickpea liquid and cook until thick" and "1 of 1 job covered", with nothing to set the filling.
     Neither has a loss or a warning.

4. **Editing one line drops or swaps what she has said of another.**
   - Input: "8 oz spaghetti / 2 tbsp olive oil". She corrects the spaghetti to egg pasta, and then
     types "Pasta:" on a line above it.
   - Right: it's still egg pasta, since she hasn't touched that line.
   - Got: it's dried pasta again, with no notice. The new recipe keeps it, and says "None of the lines
     needed replacing". Rewording a heading drops a correction too.
   - In "2 cups flour / 1 egg / 1/2 cup sugar / 1 egg", baked until it rises, she says that the first
     egg is stirred in and the second brushed on top. She has ground flaxseed and soy milk. Once she
     changes the first to "2 eggs", the glaze becomes a flax egg in the batter, and she isn't asked.

5. **A cup of crumbs becomes a cup of butter.**
   - Input: "2 cups broccoli / 1 cup buttered crumbs", simmered, fried or roasted, with the crumbs
     added at the end. She has dairy-free butter and plain panko.
   - Right: she gets crumbs, or a warning, as "1 cup buttered bread crumbs" has.
   - Got: "1 cup dairy-free butter. This goes on at the end", no crumbs, no warning, and "2 of 2 jobs
     covered". "Top with the buttered crumbs" becomes "Top with the greased crumbs".

6. **A method that's pasted with line breaks loses its oven temperature.**
   - Input: "1 cup flour / 1/2 cup butter", baked flat, with the butter beaten with sugar, and the
     method "Bake for 10 minutes at / 350. Cool on a rack." She has dairy-free butter.
   - Right: the 350 stays, as README.md says that temperatures do.
   - Got: "Bake for 10 minutes at" and "Cool on a rack." The 350 is nowhere in the new recipe.
   - Other breaks change the sense. "Beat the / butter until soft" gives "grease until soft", and
     "peanut / butter" gives "peanut" and "dairy-free butter".

7. **A British pint comes out short, though the line gives its milliliters.**
   - Input: "60 g rice / 1 pint/600ml milk / 50 g sugar", cooked gently until it sets, with soy milk.
   - Right: 600 ml soy milk, which is how "600ml/1 pint milk" is read.
   - Got: "480 ml soy milk", a fifth less, with no warning. "1 pint (568 ml) milk" gets 480 ml too.

8. **Two parts with the same heading share one answer on how they're cooked.**
   - Input: "Topping: / 1/2 cup flour / 1/4 cup butter / Topping: / 1/2 cup butter / 2 cups powdered
     sugar". The first is baked flat, with its butter rubbed in. The second is a frosting, with its
     butter beaten with sugar. She has vegetable oil and baking powder.
   - Right: she's asked about each part by itself, as README.md says.
   - Got: she's asked once. The frosting is taken to be baked, and gets oil, water and ½ tsp baking
     powder. Its lost body isn't listed.

### For the owner to decide

README.md names these gaps. I tried each, and each could hurt.

- **An avoided food with no mark.** "Brush with the white" stays beside "1 egg, separated", and "Knead
  on a floured board" stays when she avoids gluten. "1 cup herb crumbs" is kept with no warning,
  though breadcrumbs count as dairy.
- **A verb that's taken for food.** Beside a line of cream, "In a large bowl cream the butter" becomes
  "In a large bowl canned coconut milk the dairy-free butter". With bread left out, "Toast the pecans"
  becomes "Toast (leave this out) the pecans".
- **The wrong swap in a step.** In a custard with "4 egg yolks" and "1 egg, for brushing", "Whisk the
  eggs with the milk" becomes "Whisk the soy milk with the soy milk".

These aren't named, but an owner could have wanted them.

- Changing only a line's amount, from "8 oz spaghetti" to "12 oz spaghetti", drops its correction to
  egg pasta with no notice.
- "2 1/4-lb sticks butter" is read as 2¼ lb, and gets 4½ cups with no warning. It may mean 1 cup.
- "2 eggs 2 yolks", with no comma, is replaced as two eggs, with no word of the yolks.
