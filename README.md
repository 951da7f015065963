# What Can I Use Instead

This page is for someone who has been told to avoid eggs or dairy, and wants to keep making family
recipes. It works out what each avoided ingredient does in a recipe, replaces it with things that
you already have, and rebalances the liquid and fat. It rewords the method to match, and tells you
what differences to expect. You can also avoid soy, gluten, tree nuts, peanuts, coconut, and peas
and beans.

It has no server, so what you enter stays in your browser. It's written in Stet, whose pages are
experimental.

## Running it

You need Stet, and Node 22.15 or later.

    stet run --watch    # serves it at http://127.0.0.1:8080
    stet test           # runs the tests, a few of them in Chromium
    stet prove          # proves the claims
    stet release        # writes the site to site/dist

Its screens have addresses such as /recipes/1, so a host should answer any path with index.html.

## Rewriting a recipe

This example starts in a browser that hasn't used the page, where eggs and dairy are already ticked.
You could open one of the samples instead.

1. Press "Enter a recipe", name it Muffins, and type these ingredients. The page shows how it has
   read each line, and you can correct it.

       2 cups flour
       1/2 cup sugar
       2 tsp baking powder
       1 egg
       1 cup milk
       1/2 cup butter

   Type this method too.

       Beat the egg with the butter and 1 cup milk.
       Stir in the rest, and bake for 20 minutes.

2. Press "Start the interview". Answer "Baked until it rises" for the dish, "Stirred or beaten in"
   for the egg, and "Melted or stirred in" for the butter. That tells the page whether each one
   binds, lifts, moistens, flavors or does some other job.
3. Press "Open the cupboard", and you're asked about one item at a time. Say yes to ground flaxseed,
   no to soy milk, yes to oat milk, no to dairy-free butter, and yes to vegetable oil. These answers
   are remembered for the next recipe.
4. Press "See the recipe". You can print it, or press "Copy as text" to get this.

       Muffins
       Rewritten to avoid egg and dairy

       Ingredients
       - 2 cups flour
       - 1/2 cup sugar
       - 2 tsp baking powder
       - 1 tbsp ground flaxseed, and 3 tbsp water, and ½ tsp baking powder (was 1 egg)
         Stir the ground flaxseed into the water, and wait 10 minutes for it to gel.
         Add the extra baking powder with the flour.
       - 1 cup oat milk (was 1 cup milk)
       - ½ cup minus 1 tbsp vegetable oil (was 1/2 cup butter)

       Method
       1. Beat the flax egg with the vegetable oil and 1 cup oat milk.
       2. Stir in the rest, and bake for 20 minutes.
       Only foods that this page knows were checked in these steps.

       What to expect
       - Lost: the flavor from “1/2 cup butter”. It will taste plainer.
       - Flax leaves brown flecks and a faintly nutty taste.
       - Baking powder lifts without an egg's strength, so the top may be flatter.
       - Oat milk is slightly sweeter than milk.
       - With oil it stays moist for longer, but browns less.

A flax egg can't lift, so it's combined with baking powder. Nothing in this cupboard tastes of
butter, so that job is listed as lost.

## The rules that it keeps

### Proved

A line of your recipe is *kept* as you wrote it, *adjusted* to a new amount, or *replaced* by one or
more *swaps*. It's *checked* if you've corrected it to "something whose label I've checked". The
sections further down explain ready-made things, batches, remarks and second uses.

The rules hold for every recipe, diet and cupboard, with three limits that they all share:

- They go by what the page has read each line as. Reading is only tested, and so is finding the foods,
  amounts and unknown words in a line or a step.
- Amounts go by the table, which has one weight per cup for each ingredient. Brown sugar is weighed as
  white, for one, so a change between grams and cups can be more than a rule allows.
- They cover what a screen is given to draw, as long as the page doesn't crash. Drawing it, and saving
  your answers and getting them to the right line, are only tested.

**Replacements**

- **No replacement contains an avoided food, according to the ingredient table.** Nor does anything
  that's added for balance. That covers the parts of a mixture, and their parts, however deep.
- **Only what you have is used.** Each thing that's brought in is water, something that you've said
  yes to, or a staple of this recipe that you haven't answered for. Your "No" always stands. Which
  things count as staples is only tested.
- **Every job is covered or listed as lost,** and never both. Each line that has to be replaced has
  at least one job. The list of losses has each lost job with its line, and no others. Each swap's
  effect is among the differences. Which jobs a line has is only tested.
- **A job isn't given up lightly.** Each replaced line gets at most one main swap, plus helpers such
  as baking powder. No other such choice, from that line's swaps and what you have, would lose fewer
  jobs. Which swaps suit a line is only tested.
- **A yes about a label never covers a food that its question didn't name.** An avoided ingredient is
  kept just when it's ready-made and your yes lists every food that you avoid. Its row then says to
  use the one with that label, and no other row does.
- **A batch is whole or isn't offered.** A line that could be made at home gets nothing, or else one
  thing from each of the batch's choices, which you have and may eat. The choices themselves, that you
  get the first, which lines can be made and how many batches they need are only tested.

**Amounts**

- **Your other lines are kept, and a swap's amounts follow your line's.** A replaced line has just
  its swaps' ingredients, in proportion to its amount. If it has no amount, they're "as needed", or
  one batch. Apart from rounding, anything else that's added or changed is recorded as an adjustment.
- **Amounts can be measured.** Each new one is in spoons from ⅛ tsp, quarter and third cups, or
  multiples of 5 g or 5 ml. Rounding moves an amount by at most ⅛ tsp or a fifth, whichever is more.
  Putting an amount into words, and which things come in grams, are only tested.
- **No adjustment takes an amount below zero,** or even to zero. A cut stops at half, before it's
  rounded. Balancing adds no new ingredient but water or vegetable oil. It may also increase a liquid
  or a fat that's in the list, such as your cooking oil, and no limit on that is proved.
- **A kept line that's read as an oil of another food, such as orange oil, keeps its amount** in the
  list. Telling it from a cooking oil, leaving an unknown oil alone, and the steps are only tested.
- **Each adjustment of liquid or fat brings it closer to its target.** That's checked on every call,
  and one that wouldn't isn't made. That the target is the original recipe's, and which lines stay
  out of the balance, are only tested.

**Sweetened plant milk**

- **With "My plant milk is sweetened" unticked, no sugar is ever taken off** in the list.
- **Ticking it changes no amount in the list but that of one line of sugar in each part,** and no
  swap, liquid or fat. If a line changes, it's the heaviest that may be adjusted, or the first of
  equals. Before rounding, it loses 2 tsp for each cup of milk that counts, but never more than half.
  That it ends up less is checked on every call.
- **If milk that counts goes in, the differences say so,** and they say nothing twice.

Which milk counts, which lines may be adjusted, that sugar comes off whenever it should, which
sentence you get or that you get none, and the sugar in the steps are only tested.

**The new list**

- **It has a row for every line, and for each thing that's added.** A kept line is word for word as
  it was read, and an adjusted one has its new amount. A replaced one has each of its ingredients with
  its amount, and how to prepare them. An avoided ingredient is never shown as kept, unless you've
  said yes about its label.
- **A kept or adjusted line has a warning if it names an avoided food in passing, or has an unknown
  word.** Correcting the line quiets that, and a yes about its label quiets it for the words of its
  name.
- **No correction hides a remark.** If a remark names an avoided food, the line is replaced or has a
  warning, whatever you've corrected it to. Applying a correction to a line never crashes or hangs,
  though that isn't proved of rewriting the recipe afterwards.
- **A replaced line has a warning** for an unknown word in its name, another kind of food, or a
  further amount. Correcting the line quiets the first two.
- **Separating eggs loses no warning.** The yolks and the whites each have the line's count, and a
  warning if it would have had one. Which lines are separated, and the warnings where that word is in
  square brackets, are only tested.
- **A kept or adjusted line that you've corrected says so,** as in "You've said that this is soy
  milk." A checked line has its warning instead, and no other row has such a note.

**The method**

- **An avoided food that's found in a step is renamed, struck out or marked.** There are two
  exceptions: bread, cake, pastry or custard that may be the dish itself, and a tool such as "a butter
  knife". Telling those exceptions, and leaving the rest of the step alone, are only tested.
- **Unless it's matched to a kept line, it's struck out or renamed.** Its new name is that of a swap
  in the list, ends in "replacement", or is the verb "beat", "grease" or "greased". The old words may
  follow, as "(in place of 2 eggs)". Picking the right swap or verb is only tested.
- **If it's matched to kept lines, it's never struck out or given a swap's name.** It becomes one of
  those verbs, or takes the name of one of those lines, which is never an ingredient that you avoid.
  Or else it stays with a mark: "(the one you checked)" if you've checked them all or said yes about
  their labels, unless the name is only short for theirs, and otherwise "(check the list)". Which
  lines are matched, and when to rename rather than mark, are only tested.
- **A "milk" or "cream" that's short for a line with a replacement is never struck out.** Finding
  those lines is only tested.
- **A step's share of one of the list's amounts is never more than that amount.** It's rounded as
  above, and is exactly that amount if it's the whole. Which line a step means, how large a share it
  asks for, and that the step shows the result are only tested.

**Questions and saved recipes**

- **You're never asked whether you have something that you avoid,** or that you've answered for. Once
  those questions stop, no line loses more jobs than if you'd listed your whole cupboard.
- **The other questions stop just when they're all answered.** Those on cooking need answers for every
  line that has to be replaced. Those on labels need a no, or a yes that covers your diet, for each
  avoided ready-made line but a second use.
- **The correction box's matches come best first,** none that fits is missed, and "something whose
  label I've checked" is always among its choices. How well a name fits, and what your words are
  read as when none does, are only tested.
- **A new recipe starts with no answers or corrections,** and one that's put back with Undo has all of
  its own. That the buttons do this is only tested.

### Only tested

Besides what's named above:

- Reading a recipe: its amounts, its ingredients and a line's second use. Each name that the page
  knows for an avoided food is tried as a line, in passing on a line, and in a step.
- That typing a name finds its ingredient first, which is tried for every name that the page knows.
  That Enter takes that one, and picks nothing when there's no match.
- That an unknown word is found wherever it stands on a line, and that ordinary remarks are quiet.
- That your own word for a corrected line is marked in a step.
- That the table has each of the eight foods in the right ingredients, which are listed by hand apart
  from it, and that no name with a word such as "malt" or "soy" lacks that word's food.
- That the catalog's proportions are of a sensible size.
- Which answers you're offered on how a line goes in, and that a glaze or what's for serving stays
  out of the balance.
- That balancing makes the changes that it should, and that the page says if it falls well short.
- That buying what a loss suggests would get its job back.
- That you're asked nothing for a batch's filled choice, or for a batch that can't be finished. That a
  batch stays out of the balance, and what "Make first" says.
- All that the screens draw, the copied text, and saving your answers. The last screen and the copy
  are compared with the proved rows, losses and steps.

## Known limits

The ingredient table and the swaps are general kitchen knowledge. No dietitian has reviewed them and
no kitchen has tried them, and brands differ, so read your labels. The page reads English, and can
only avoid what it recognizes. Each rule further down says where it stops, and these are the cases
that are known to hurt.

**An avoided food can pass with no warning.**

- "Whole or almond milk", "heavy or coconut cream" and "unsalted or vegan butter" are kept, though
  their first choice is dairy.
- Changing a line's amount, or adding or rewording the heading above it, drops its correction with
  no notice. So spaghetti that you had corrected to egg pasta is kept again. Of two lines that read
  the same, editing the first hands its answers to the second.
- Known words can hide a food, as in "potatoes, mashed", "powdered coconut milk" and "herb crumbs".
  So can "potato mashed in milk", once you've corrected it to vegetables.
- These steps aren't marked: "Pour eggnog over it", "Brush with béchamel", "Boil the fresh
  spaghetti", "Brush with the white" and, if you avoid gluten, "Knead on a floured board".

**A replacement or an amount can be wrong.**

- "1/4 tsp oil (peppermint)" can be increased like a cooking oil, with only the warning on its
  unknown word.
- "1 cup buttered crumbs" is taken for a cup of butter.
- "Skim milk powder", "powdered buttermilk" and "instant espresso powder" are taken for liquids.
- A kept line that's "to dust", "to drizzle", "to garnish", "to top" or "to sprinkle" counts as part
  of the mixture. So it may be adjusted, or lose the sugar that the batter should have lost.
- A pint is always 480 ml, even in "1 pint/600ml milk". "1/2 pkg (4 oz)" is read as 2 oz, and "2
  1/4-lb sticks" as 2¼ lb.
- "3 eggs, just the yolks" is replaced as three whole eggs, and "2 eggs 2 yolks" as two.
- "Custard powder" gets made custard, and "graham cracker pie crust" gets the plain crust.
- Two parts with the same heading share one answer on how they're cooked. "1st layer:" and "2nd
  layer:" don't start parts, so the layers are balanced as one.
- A last line such as "For the topping whipped cream" is taken for a heading, and vanishes.

**A step can be garbled, or disagree with the list.**

- Each line of a method is a step, even in the middle of a sentence, and loses any number that it
  starts with. So if "350. Cool on a rack." has a line to itself, the temperature is lost. A line
  that starts "butter until soft" becomes "grease until soft".
- A step may strike out what you're making, such as buttercream, fudge or caramel. It may also take
  other words for a food, as in "a Swiss roll tin" and "the scallion whites".
- A verb may be taken for a food, as in "In a large bowl cream the butter", or "Toast the pecans"
  when bread is left out. And "Butter and eggs should be cold" is taken for an order to grease.
- Beside "4 egg yolks" and "1 egg, for brushing", a step's "the eggs" gets the glaze's replacement.
- "Add the sugar (1 cup, sifted)" keeps its old amount, unmarked.

**A question can misbehave.**

- If you correct separated yolks to a ready-made thing, such as custard, the question on its label
  keeps coming back, whatever you answer.
- A double click on "No" also answers the next question, and that's remembered for every recipe.

## Ready-made things

These are the table's bread, pastry, "cookies, cake or brioche", cream soup, pesto, custard, ice
cream, caramel, lemon curd, hazelnut spread, filled pasta and Worcestershire sauce. A line counts if
it's read as one of them, or you've corrected it to one. One that must be replaced is kept if you've
read its label, or else made from your cupboard, or else left out. Its loss then says what would get
it back: a batch's missing ingredients, or else one with such a label. The copied text says so too.

On a line that's read as ready-made, a size such as "9-inch" or "23 cm" and the words "unbaked",
"shortcrust", "puff", "filo" and "condensed" aren't unknown. "Shortcrust" alone and "all-butter puff
pastry" are pastry, "cream of potato soup" is cream soup, and "hazelnut spread" is hazelnut spread,
though "hazelnuts spread on a tray" are nuts. **The other words don't make a line ready-made,** so
"300 g filo" is unknown. It has a warning, and you can correct it to pastry.

### A label that you've read

Before any other question, the cupboard step quotes each such line and asks "Do you have this with no
egg or dairy on its label?", naming every food that you avoid. It asks even if the line says "vegan".
A second use shares the answer, unless it names another food.

- With a yes, the line is kept word for word, loses nothing, and says "Use the one whose label shows
  no egg or dairy." Steps treat it as a checked line.
- A yes quiets unknown words in the line's name, which ends where a remark or "with" begins, and no
  other warning. So "bread with Boursin" and "cheese tortellini" keep theirs. A name that's said
  twice, as in "saltine crackers", isn't a second food.
- The answer is saved with that line of that recipe, and you can see it and change it in the cupboard
  step. Until you answer, it counts as no. If you reword the line, you're asked afresh. "Forget my
  answers" is for the cupboard, and leaves it alone.
- **A yes never covers a food that its question didn't name.** While you avoid one, the yes doesn't
  count, and you're asked again. A new answer takes the old one's place. A no stands until you change
  it.

### A batch that you make

| It's called | One batch replaces | It takes |
|-|-|-|
| homemade pie crust | one crust of any size, or 300 g | 1¼ cups flour or gluten-free flour blend; ½ cup butter or dairy-free butter, or 6 tbsp coconut oil, shortening or lard; 3 tbsp water |
| homemade cream soup | one can of no stated size, or 300 g | 1 cup milk, or soy, oat, almond or rice milk; 2 tbsp vegetable oil; 3 tbsp flour or 2 tbsp cornstarch |
| homemade custard | 1 cup | 1 cup of one of those milks; 2 tbsp cornstarch; 2 tbsp sugar |

The crust is for pastry whose line says pie crust, pie shell, pie dough or shortcrust, and the
custard for custard whose line says so. Those words don't count after "puff", "filo", "phyllo",
"choux", "pudding" or "eggnog", unless "or" comes between. **The limit is that only the line's words
decide.** Plain "pastry" isn't made, while "graham cracker pie crust" gets the plain crust, and
"custard powder" is taken for custard.

- **A batch is whole or isn't offered:** you have every part, and none contains a food that you avoid.
- For each choice you get the first that you have and may eat. You're never asked for a choice that's
  already filled, or for a batch that can't be finished.
- Amounts follow the line's. A crust's size is never its count, and a pack's size may be in brackets
  after the name. A count of anything but crusts or cans of soup, as in "2 sheets", isn't a usable
  amount by itself. With none, you get one batch, and the row says how much that makes.
- The row lists the ingredients. How to make it goes under "Make first", once for each kind, before
  any method. The differences say how it will differ. It stays out of the balance of liquid and fat.
- Steps use its name, but a step's "puff pastry" or "pudding" is never a batch, unless the batch's own
  line has that word too.

## Sweetened plant milk

The cupboard step has a tick box, "My plant milk is sweetened". It starts unticked, and is remembered
for every recipe, even after "Forget my answers". It changes no question, swap, liquid or fat. While
it's ticked:

- **In each part, 2 tsp of sugar comes off for each cup** of soy, oat, almond or rice milk that the
  page mixes in, going by the new list's amounts. Your own kept milk doesn't count, even if it's
  adjusted. Nor does a batch, a glaze or anything else that stays out of the balance.
- It comes off that part's heaviest line of sugar, or the first of equals. Syrup, honey, and sugar that
  stays out of the balance or has no usable amount are left alone.
- That line is an adjusted line like any other, in the list and the steps. **So the cut stops at half
  of it,** and the rest comes off no other line. And a line that the page never adjusts is passed over
  for the next heaviest: one with a further amount, or with an unknown word in its name or an avoided
  food in passing. "1 cup muscovado sugar" is such a line until you correct it to sugar.
- **Powdered, icing and confectioners' sugar weigh 120 g a cup,** in the list and the steps, where
  other sugar weighs 200 g. The 2 tsp are of the line's own sugar. A step's amount of powdered sugar
  is never a share of another sugar's line. Otherwise it's sugar, so a step's plain "sugar" may mean
  it, and correcting it to sugar leaves it powdered. **The limit is that only those three words
  tell,** and only beside "sugar" or "white sugar". So "10X sugar" and "powdered vanilla sugar" are
  weighed as granulated until you correct them to powdered sugar.
- If rounding leaves no less, the line stays as you wrote it. A tenth of a milliliter doesn't count as
  less, so "2/3 cup" is never adjusted to ⅔ cup.
- If sugar comes off a part, the differences say "There's less sugar, since your plant milk is
  sweetened." If such milk goes into a part, even "as needed", and none comes off, they say "Your
  sweetened plant milk will make this a little sweeter." A recipe with a part of each sort has both,
  and neither is said twice.

## Oils

**Only a cooking oil is adjusted.** Its line calls it just oil, or vegetable, canola, rapeseed,
sunflower, corn, peanut, avocado, olive or coconut oil, or you've corrected the line to one of the
table's oils. Describing words such as "neutral" don't matter.

Any other oil stays as you wrote it, in the list and the steps, and doesn't show that you have
vegetable oil. That's so for "orange oil", "lemon olive oil", "oil of cloves", "oil (sesame)", "olive
oil or walnut oil" and cooking spray. Its fat still counts. What's lost is made up without it, or
you're told that there's less, if that's enough to notice.

**The limit is that only the words decide.** Walnut oil isn't adjusted even by the cup, while "hot
oil" is. An unknown word in a remark changes no amount, so "oil (peppermint)" has a warning but is
adjusted. Beside a cooking oil that's adjusted, a step's amount of plain "oil" could be either, and
gets "(check the list)".

## Unknown words

On a kept or adjusted line that you haven't corrected, an unknown word gets a warning wherever it
stands, as in "broccoli, in béchamel", unless a yes about its label quiets it (see above). If the
line names an avoided food too, the warning says both. In a remark, the page also knows everyday
words for measuring, preparing and serving, so "peeled and cut into rings" is quiet. It leaves out
those that may stand for a food, such as "breaded", and knows "sauce" or "glaze" only as a purpose,
as in "for the sauce". An unknown word in a remark changes no amount and no question.

"Stick" is an unknown word where the last food before it is a fish or a meat, unless that's cut "into"
sticks. So is "powder" after a plant milk or cream.

**The limit is that any other known word passes,** whatever it hides, as in "potatoes, mashed" or
"powdered coconut milk". The everyday words only count in a remark, which follows the name and a
comma, a bracket, "for", "to" or "at". So "mashed potatoes" has a warning. A replaced line warns
only of an unknown word in its name, and a step of none. So every method ends with the note "Only
foods that this page knows were checked in these steps."

## Reading amounts

Fractions may be spelled out, as in "one-half cup" or "a stick and a half". "2-3 oz packages" and
"1-8 oz" are packs, but "2-3 oz" and "6-8 oz tub" are ranges. In "3 (150 g) eggs" the count decides.
A count that comes late, as in "yolks of 3 eggs", isn't read, so the replacement is "as needed".

With "yolks only" or "whites only" after a comma or in brackets, eggs are that many yolks or whites,
unless "or" or more eggs come first, as in "2 eggs (plus 1, yolk only)". **No other remark changes an
amount,** apart from "separated" (see below), so "3 eggs, just the yolks" is replaced as three whole
eggs.

A further amount that gets no line of its own, as in "1 cup milk plus 2 tbsp", isn't counted. If the
line is replaced it says so, and if it's kept it isn't adjusted. A word within an ingredient's name,
as in "half and half", is never an amount. That goes only for names that the page knows.

For a line that gives a weight, pasta, noodles, dairy-free cheese and dairy-free chocolate come in
grams, in the list and the steps, even in a recipe that uses cups. **The limit is that it's only those,
and only where the weight is the line's first amount,** which it isn't in "1 cup (4 oz) cheddar".
Under 12.5 g they come in spoons wherever the nearest 5 g would be over a fifth off.

"For the glaze" is a heading. Without a colon, it's a line instead if it has a digit or a comma, or
if an amount or a dash comes before a food.

## Correcting a line

The box offers the ingredient that has just the name that you've typed, then those with a name that
begins with it, and then those with a name that has it further in. Each group is in the table's
order, and Enter takes the first match unless you've moved to another. Capitals, accents, hyphens
and plurals don't matter. Only a word that the table has can be a plural, so "pas" is the start of
"pasta".

When no name matches, the box offers what a line of just those words is read as, and Enter takes it.
So "whole milk" finds milk. **It doesn't if that line would have an unknown word or name a second
food,** as "Jersey milk" and "chicken stock" would.

When nothing matches, the box says so. Then, as in an empty box, Enter does nothing until you've
moved to a choice. "Something whose label I've checked" is always on offer, but it's a match only if
you type the start of that, or of "label I've checked", "I've checked" or "checked". So a stray
"thin" doesn't pick it.

A correction speaks for a line's name, so it quiets "egg-free pasta". On a kept or adjusted line, an
avoided food that's named after a comma, a bracket or "with" keeps its warning, as in "potato, mashed
with milk". So does one in a second use's purpose. A comma or bracket among the amount and describing
words that lead up to the name doesn't count, as in "1 cup (240 ml) milk". A checked line has only
its own note. **The limit is that nothing else marks a remark,** so a correction quiets "potato
mashed in milk", and only a check quiets "pasta (egg-free)".

If only your correction makes a line an avoided food, a step marks the last word of your name for it,
as in "Melt 100 g Stork (check the list)". A word that has no capital on your line isn't marked at
the start of a sentence, where "Spread" may be a verb.

## A line with two uses

"1/2 cup butter, plus more for the pan" is read as two lines, "1/2 cup butter" and "more butter for
the pan". Each has its own question, jobs and replacement. A second use is "plus" or "+", then
"more", "extra" or an amount, then a purpose that begins with "for" or "to", and it may be in
brackets. "1 cup plus 2 tbsp milk" is one amount, and "plus more as needed" isn't a second use.

A correction to the first use goes for the second too, unless that has its own or names another
food. So it doesn't reach the butter in "margarine, plus extra butter for the pan", or the feta in
"cheddar, plus extra feta for the top". Describing words don't count, so dark chocolate does cover
"extra white chocolate".

## Separated eggs

Where a count of whole eggs has "separated" straight after it, following a comma or in brackets, it's
read as two lines, whatever you avoid. So "3 eggs, separated" is "3 egg yolks" and then "3 egg
whites". Each has its own question, jobs, replacement and correction, and any warning for the rest of
the line. In the steps they count as two lines too, so "the eggs" may become "the eggs replacement".

**The limit is that no other wording counts.** "3 eggs, 1 separated", "3 separated eggs" and "150 g
eggs, separated" are one line of whole eggs. A saved recipe's line that you had corrected to anything
but egg stays one line, until you undo that.

## Milk for brushing

In any dish, if a line of milk, buttermilk or cream says "for brushing", "to brush", "for glazing"
or "to glaze" and has to be replaced, you're asked how it goes in. Brushed on top, it's a glaze, and
stays out of the balance. "For the glaze" is often an icing, so it brings no new question, and nor
do other words or a heading on a line of its own. In a cake that milk is taken to be stirred in.

## Your own safe ingredients in the method

If a step names an avoided food and the list keeps a safe form of it, the step takes that form's
name from the line, in small letters and without words such as "warm". So "the milk" becomes "the
almond milk". A corrected line gives its new ingredient's name. If kept lines with different names
could be meant, the step says "the milk (check the list)". An avoided food with no line is struck
out, and a word for a food that you don't avoid stays.

**A line counts if it's that food or one of its forms below,** as it was written or as corrected.

| A step's | May be the list's |
|-|-|
| milk or skim milk | milk, or skim, soy, oat, almond, rice or coconut milk |
| cream | coconut cream or half-and-half |
| butter or margarine | dairy-free butter |
| yogurt | soy or coconut yogurt |
| cheese, cream cheese, chocolate or mayonnaise | dairy-free or egg-free kind. Plain "cheese" is any cheese |
| egg | yolk, white, egg replacer, flax egg or chia egg |
| flour | any flour |
| pasta or noodles | dried pasta, egg pasta or rice noodles |
| breadcrumbs | panko |

**The limit is that nothing else counts,** however it sounds and whatever it's there for, but for the
short names below. "The butter" is struck out beside peanut butter, shortening or oil, and "the
cream" beside coconut milk. Nor can the page tell uses apart, so "serve with milk" takes the batter's
almond milk too.

Of several lines, a step means those that have the most of its words in a row, so beside vegan
butter and ghee, "the butter" is the vegan butter. A line's amount or purpose never decides it. If a
line that's replaced or left out fits as well as any, no kept line is matched, and the name is given
a replacement's or struck out.

## "Milk" and "cream" as short names

Where a step's plain "milk" has no line of its own, it means a line of evaporated milk, condensed
milk or buttermilk, as that was written or as corrected. Plain "cream" means sour cream in the same
way. The step then reads as though it had given the full name, amounts included, though any of your
words that stay are as you wrote them.

If several such lines have different replacements, it says "the milk replacement". If you've checked
each such line, it says "the milk (check the list)". With no such line, it's struck out. So are
"skim milk" and "whipped cream", which aren't plain. **The limit is that the page can't tell uses
apart,** so "serve with milk" takes the buttermilk's replacement too.

## A line whose label you've checked

If a step names the avoided food that such a line names, its words and amount stay, as in "1 cup
chocolate chips (the one you checked)". The line is found as above, and where words don't decide, a
checked "milk" comes before "skim milk" or "oat milk". With cheddar checked and parmesan replaced,
"the cheddar" is marked, but "the cheese" is the parmesan's replacement.

Checking a line doesn't cover a like food, such as feta for cheddar or butter for margarine, or a
food in passing, as in "made without milk". It does cover both of "butter or margarine". A line with
no name that the page knows, such as "100 g Stork", is never matched, so "the butter" is struck out.

## Amounts in the method

An amount just before the name of a replaced or adjusted ingredient becomes the same share of what
the new list gives. "Of", "of the" and describing words such as "warm" may come between. A time, a
temperature, a pan size or a share such as "half the butter" isn't taken for its amount.

The page doesn't guess a share when the replacement is a mixture, when the line or the step has no
usable amount, when the step asks for more than the line has, or when several lines could be meant.
It writes "the flax egg (in place of 2 eggs)", or for an adjusted line, "4 cups water (check the
list)". Two lines of one ingredient always count as several, whatever their amounts.

An amount that's alone in brackets straight after a name, with or without "about", follows the same
rules and stays in its brackets. So "the cheese (2 cups)" becomes "the nutritional yeast (⅔ cup)", or
with no share, "the nutritional yeast (in place of 4 cups cheese)" or "the water (4 cups) (check the
list)". With an amount on each side, the bracket is dropped if they agree, and otherwise both are
marked as old.

**These ways of writing an amount aren't followed.** They stay as written and aren't marked, so go
by the list:

- After the name in any other way, or away from it: "the milk (1 cup, warmed)", "add 1 cup of it",
  "the eggs, 2 at a time".
- One amount for several things, "1 cup each of milk and water", or the first of two amounts for one
  thing, "1 cup or 2 sticks butter". A range such as "2 to 3 tbsp" is followed, at its lower end.
- Without a number and a unit that the page knows: "a few tbsp", "a knob of", "2 glasses of", "both
  eggs". Only eggs are counted without a unit.
- Before a name or a describing word that the page doesn't know: "100 g Stork", "1 cup Jersey milk".
  The Stork is marked once you've corrected its line.
  It knows common kitchen words, those that end in -ed or -ly, and those on the ingredient's line.
- Of something made from the ingredient: "1 cup of the milk mixture", "2 cups cheese sauce".
- With a point and then a capital, "1 c. Milk", which is read as two sentences. Names such as
  Parmesan are an exception.

## Bread, cake, pastry and custard in the method

These contain avoided foods, but in "bake the cookies" they're the dish itself. So unless the list
has a line for one, its name stays in the step. After "with", or "serve … on" or "over", it's marked,
as in "Serve with custard (check for egg and dairy)", unless "the" or another word that isn't a food
or a describing word comes between. **Anywhere else it isn't marked,** as in "Pour eggnog over it".
A checked line counts only under its own name, so a checked "cake mix" doesn't mark "bake the cake".

"Cake" and "cookies" are renamed or struck out only if one of your lines for such baking has that
word, so graham crackers or cake flour leave "Chill the cake" alone. **The limit is that only the word
decides.** "Crush the cookies" stays when graham crackers are left out, and "Bake the cookies" is
struck out when cookie crumbs are.

## Tools that are named for a food

A food's name stays when it's between "a" or "an" and a tool, such as a knife, beater, grater, pan,
tin or dish. A sheet, plate, stand or bag counts only in such names as "a cookie sheet", since "a
pastry sheet" is food. "A buttered dish" still becomes "a greased dish".

**The limit is that no other word may come between,** so "the butter knife" and "a small butter
knife" are still taken for butter. And "a cheese dish" stays even where it's something to eat.

## "Cream" and "Butter" as verbs

At the start of a sentence they're verbs, and become "Beat" and "Grease", unless the next thing is
punctuation, "or", "is", "goes", "should", "must", "can", "may" or "will". So "Butter should be
soft" comes out right, but "Butter and eggs should be cold" or "Cream makes it richer" is taken for
an order. "Cream cheese" is always the cheese. Within a sentence they're verbs only in such phrases
as "then butter a tin", and "and cream together" is always taken for one.

## Where the brief was silent

- The table takes the careful view. Bread, margarine and chocolate count as dairy, and oats as
  gluten. If your brand is fine, correct the line to "something whose label I've checked".
- Sourdough starter and malted milk have gluten. If you avoid it they're left out, and struck out in
  the steps, and the starter's lift is listed as lost. **The limit is that only the full name is
  known,** so a line of "starter" just has a warning, and a step's "the starter" isn't marked. The
  starter's water isn't counted in the balance.
- Pasta of any shape has egg if its line calls it fresh. A step's "fresh spaghetti" isn't reworded.
- A recipe's oil, milk, flour, sugar and the like are taken to be in your cupboard. Cooking spray
  doesn't count as oil for that, nor cashew milk as almond milk.
- Refined vegetable oil counts as free of soy, though shortening and mayonnaise don't.
- An avoided ingredient that has no stand-in, such as whey, is left out, and its job is lost.
- Your own lines stay as you wrote them unless they're adjusted, have two uses or are separated eggs.
  A line with no usable amount gets its replacement "as needed", or one batch. A range such as "2 to
  3" is read as its lower end.
- Each part of a recipe, such as a frosting, is balanced by itself, and you're asked once for each
  heading how it's cooked. Glazes, foams, toppings and what's for the pan aren't balanced. In a dish
  that's shaped by hand, nor are your kept lines, apart from milk and egg.
- A cup is 240 ml, and an egg is 50 g. New amounts are metric if most of the recipe's are.

## The code

site/src/rules has the rules, with no vars or views. Start at rewrite.stet, which calls tasks.stet
for the jobs, plans.stet for the swaps, balance.stet for the liquid and fat, and sugar.stet for
sweetened milk. method.stet rewords the steps, with step_amounts.stet to read their amounts, and
sources.stet and kept_lines.stet to find their lines. lines.stet reads a line, with remarks.stet for
what it says besides its name and oils.stet for its kind of oil. separated_eggs.stet gives yolks and
whites a line each. ready_made.stet lists the ready-made things, labels.stet has an answer about
one, batches.stet the batches, and batch_lines.stet reads which a line needs. forms.stet has each
food's forms, and safe_steps.stet spells out what's claimed of a step. rows.stet and
differences.stet have what you read, and search.stet has the correction box's matches.
site/src/screens has a file for each address, site/src/parts has the views that they draw, and
saved.stet has the state.

The page uses Stet's look, icons, dialog, combobox, toasts and data table. It leaves three parts
that might have fitted. The steps are links and not tabs, so that Back moves between them. The diet
is checkboxes and not a MultiSelect, so that all eight foods are in view. And the new recipe isn't a
diff_view, since each changed line needs its own instructions and warnings. The correction box has
the combobox's keys but draws its own field and list, since a Combobox that's always open always has
an option ready for Enter.
