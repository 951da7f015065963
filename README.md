# What Can I Use Instead

This page is for someone who has been told to avoid eggs or dairy, and wants to keep making family
recipes. It works out what each avoided ingredient does in a recipe, replaces it with things that
you already have, and rebalances the liquid and fat. It rewords the method to match, and tells you
what differences to expect. You can also avoid soy, gluten, tree nuts, peanuts, coconut, and peas
and beans.

It has no server, so what you enter stays in your browser. It's written in Stet, whose pages are
experimental.

## Running it

You need Stet, and Node 22.15 or later.

    stet run --watch    # serves it at http://127.0.0.1:8080
    stet test           # runs the tests, a few of them in Chromium
    stet prove          # proves the claims
    stet release        # writes the site to site/dist

Its screens have addresses such as /recipes/1, so a host should answer any path with index.html.

## Rewriting a recipe

This example starts in a browser that hasn't used the page, where eggs and dairy are already ticked.
You could open one of the samples instead.

1. Press "Enter a recipe", name it Muffins, and type these ingredients. The page shows how it has
   read each line, and you can correct it.

       2 cups flour
       1/2 cup sugar
       2 tsp baking powder
       1 egg
       1 cup milk
       1/2 cup butter

   Type this method too.

       Beat the egg with the butter and 1 cup milk.
       Stir in the rest, and bake for 20 minutes.

2. Press "Start the interview". Answer "Baked until it rises" for the dish, "Stirred or beaten in"
   for the egg, and "Melted or stirred in" for the butter. That tells the page whether each one
   binds, lifts, moistens, flavors or does some other job.
3. Press "Open the cupboard", and you're asked about one item at a time. Say yes to ground flaxseed,
   no to soy milk, yes to oat milk, no to dairy-free butter, and yes to vegetable oil. These answers
   are remembered for the next recipe.
4. Press "See the recipe". You can print it, or press "Copy as text" to get this.

       Muffins
       Rewritten to avoid egg and dairy

       Ingredients
       - 2 cups flour
       - 1/2 cup sugar
       - 2 tsp baking powder
       - 1 tbsp ground flaxseed, and 3 tbsp water, and ½ tsp baking powder (was 1 egg)
         Stir the ground flaxseed into the water, and wait 10 minutes for it to gel.
         Add the extra baking powder with the flour.
       - 1 cup oat milk (was 1 cup milk)
       - ½ cup minus 1 tbsp vegetable oil (was 1/2 cup butter)

       Method
       1. Beat the flax egg with the vegetable oil and 1 cup oat milk.
       2. Stir in the rest, and bake for 20 minutes.
       Only foods that this page knows were checked in these steps.

       What to expect
       - Lost: the flavor from “1/2 cup butter”. It will taste plainer.
       - Flax leaves brown flecks and a faintly nutty taste.
       - Baking powder lifts without an egg's strength, so the top may be flatter.
       - Oat milk is slightly sweeter than milk.
       - With oil it stays moist for longer, but browns less.

A flax egg can't lift, so it's combined with baking powder. Nothing in this cupboard tastes of
butter, so that job is listed as lost.

## What is proved, and what is only tested

A line of your recipe is *kept* as you wrote it, *adjusted* to a new amount, or *replaced* by one or
more *swaps*. These rules are proved for every recipe, diet and cupboard.

- **No replacement contains an avoided food, according to the ingredient table.** Nor does anything
  that's added for balance. That covers the parts of a mixture, and their parts, however deep.
- **An avoided ingredient is never shown as kept,** unless you've said yes about its label.
- **Only what you have is used.** Each thing that's brought in is water, something that you've said
  yes to, or a staple of this recipe that you haven't answered for. Your "No" always stands.
- **Every job is covered or listed as lost,** and never both. Each line that has to be replaced has
  at least one job. The list of losses has each lost job with its line, and no others. Each swap's
  effect is among the differences, which say nothing twice.
- **A job isn't given up lightly.** Each replaced line gets at most one main swap, plus helpers such
  as baking powder. No other such choice, from that line's swaps and what you have, would lose fewer
  jobs.
- **Amounts can be measured.** Each new one is in spoons from ⅛ tsp, quarter and third cups, or
  multiples of 5 g or 5 ml. Rounding moves an amount by at most ⅛ tsp or a fifth, whichever is more.
- **No adjustment takes an amount below zero,** or even to zero. A cut stops at half, before it's
  rounded.
- **An avoided food that's found in a step is renamed, struck out or marked,** unless it's taken for
  the dish itself or for part of a tool's name.

Narrower rules are given below with their subjects. Those that begin with **Proved** are proved too,
and **every other rule is only tested.** No proof covers these things:

- Reading is only tested. The proofs go by what the page has read each line as, and by the foods,
  amounts and unknown words that it has found in a line or a step.
- Judgment is only tested. That's which jobs a line has, which swaps suit it, which things are
  staples, what stays out of the balance, and which line a step means.
- The screens are only tested. The proofs cover what a screen is given to draw, as long as the page
  doesn't crash. They don't cover putting an amount into words, drawing, copying, or saving your
  answers and getting them to the right line.
- Amounts go by the table, which has one weight per cup for each ingredient. Brown sugar is weighed
  as white, for one, so a change between grams and cups can be more than a rule allows.

The tests try each name for an avoided food as a line, in passing on a line, and in a step. They
check the table's eight foods against lists that were written apart from it, that no name with a
word such as "malt" or "soy" lacks that word's food, and that the swaps' proportions are sensible.
They compare the last screen and the copied text with the proved rows, losses and steps.

## Known limits

The ingredient table and the swaps are general kitchen knowledge. No dietitian has reviewed them and
no kitchen has tried them, and brands differ, so read your labels. The page reads English, and can
only avoid what it recognizes. Each rule further down says where it stops, and these are the cases
that are known to hurt.

**An avoided food can pass with no warning.**

- "Whole or almond milk", "heavy or coconut cream" and "unsalted or vegan butter" are kept, though
  their first choice is dairy.
- Changing a line's amount, or adding or rewording the heading above it, drops its correction with
  no notice. So spaghetti that you had corrected to egg pasta is kept again. Of two lines that read
  the same, editing the first hands its answers to the second.
- Known words can hide a food, as in "potatoes, mashed", "powdered coconut milk" and "herb crumbs".
  So can "potato mashed in milk", once you've corrected it to vegetables.
- These steps aren't marked: "Pour eggnog over it", "Brush with béchamel", "Boil the fresh
  spaghetti", "Brush with the white" and, if you avoid gluten, "Knead on a floured board".

**A replacement or an amount can be wrong.**

- "1/4 tsp oil (peppermint)" can be increased like a cooking oil, with only the warning on its
  unknown word.
- "1 cup buttered crumbs" is taken for a cup of butter.
- "Skim milk powder", "powdered buttermilk" and "instant espresso powder" are taken for liquids.
- A kept line that's "to dust", "to drizzle", "to garnish", "to top" or "to sprinkle" counts as part
  of the mixture. So it may be adjusted, or lose the sugar that the batter should have lost.
- A pint is always 480 ml, even in "1 pint/600ml milk". "1/2 pkg (4 oz)" is read as 2 oz, and "2
  1/4-lb sticks" as 2¼ lb.
- "3 eggs, just the yolks" is replaced as three whole eggs, and "2 eggs 2 yolks" as two.
- "Custard powder" gets made custard, and "graham cracker pie crust" gets the plain crust.
- Two parts with the same heading share one answer on how they're cooked. "1st layer:" and "2nd
  layer:" don't start parts, so the layers are balanced as one.
- A last line such as "For the topping whipped cream" is taken for a heading, and vanishes.

**A step can be garbled, or disagree with the list.**

- Each line of a method is a step, even in the middle of a sentence, and loses any number that it
  starts with. So if "350. Cool on a rack." has a line to itself, the temperature is lost. A line
  that starts "butter until soft" becomes "grease until soft".
- A step may strike out what you're making, such as buttercream, fudge or caramel. It may also take
  other words for a food, as in "a Swiss roll tin" and "the scallion whites".
- A verb may be taken for a food, as in "In a large bowl cream the butter", or "Toast the pecans"
  when bread is left out. And "Butter and eggs should be cold" is taken for an order to grease.
- Beside "4 egg yolks" and "1 egg, for brushing", a step's "the eggs" gets the glaze's replacement.
- "Add the sugar (1 cup, sifted)" keeps its old amount, unmarked.

**A question can misbehave.**

- If you correct separated yolks to a ready-made thing, such as custard, the question on its label
  keeps coming back, whatever you answer.
- A double click on "No" also answers the next question, and that's remembered for every recipe.

## Reading a recipe

### The ingredient table

The page shows the whole table, which takes the careful view. Bread, margarine and chocolate count
as dairy, and oats as gluten. Refined vegetable oil counts as free of soy, though shortening and
mayonnaise don't.

- Pasta of any shape has egg if its line calls it fresh.
- Sourdough starter and malted milk have gluten. Only the full name is known, so a line of "starter"
  just has a warning, and a step's "the starter" isn't marked.
- "Hazelnut spread" is hazelnut spread, though "hazelnuts spread on a tray" are nuts.
- Powdered, icing and confectioners' sugar weigh 120 g a cup, where other sugar weighs 200 g. Only
  those three words tell, and only beside "sugar" or "white sugar", which "icing" has to come
  before. So "10X sugar" and "powdered vanilla sugar" are weighed as granulated until you correct
  them to powdered sugar. Correcting powdered sugar to sugar leaves it powdered.

### Headings and amounts

A heading such as "Frosting:" or "For the glaze" starts a new *part*. Without a colon, it's a line
instead if it has a digit or a comma, or if an amount or a dash comes before a food.

A cup is 240 ml, and an egg is 50 g. Fractions may be spelled out, as in "one-half cup" or "a stick
and a half". A range is read as its lower end, in the list and the steps. "2-3 oz" and "6-8 oz tub"
are ranges, but "2-3 oz packages" and "1-8 oz" are packs. In "3 (150 g) eggs" the count decides. A
count that comes late, as in "yolks of 3 eggs", isn't read. A word within a name that the page
knows, as in "half and half", is never an amount.

A *further amount* that gets no line of its own, as in "1 cup milk plus 2 tbsp", isn't counted.

### Where a name ends

A line has a name, and may go on to say other things. Where the name ends depends on what it's
wanted for, and nothing ends it but the words in this table.

| It's wanted for | It ends at | For example |
|-|-|-|
| Unknown words | a comma, "(", "for", "to" or "at", after a known food. The rest is a *remark* | "milk at blood heat" has a remark, but "milk with Nesquik" is all name |
| A correction | a comma, "(", "[" or "with", and in a second use "for" or "to". A food after that is an *accompaniment* | "potato, mashed with milk" and "pasta (egg-free)" each have one, but "egg-free pasta" doesn't |
| A yes about a label | a remark or "with" | it covers "Hovis bread", but not the Boursin in "bread with Boursin" |
| Matching a step | "for", "to", "with", "without" or "no" | "wafers, made without milk" is never "the milk" |
| Your own word for a food | any of those five, a comma or "(" | it's "Stork" in "Stork, warmed through" |
| Naming a second use | a comma, ";", "(", "[", "for", "to", "plus" or "+" | "butter, softened" gives "more butter" |
| Counting batches | a comma, "(", "for", "to" or "or" | "2 pie crusts (1 box)" counts crusts |

A comma or bracket among the amount and describing words that lead up to a name doesn't end it, as
in "1 cup (240 ml) milk".

### Unknown words

In a name, the page knows only foods and plain describing words, so "mashed potatoes" has an unknown
word. In a remark it also knows everyday words for measuring, preparing and serving, as in "peeled
and cut into rings". It leaves out those that may stand for a food, such as "breaded", and knows
"sauce" or "glaze" only as a purpose, as in "for the sauce". An unknown word in a remark changes no
amount and no question.

"Stick" is unknown where the last food before it is a fish or a meat, unless that's cut "into"
sticks. So is "powder" after a plant milk or cream. Any other known word passes, whatever it hides.

### A line with two uses

"1/2 cup butter, plus more for the pan" is read as two lines, "1/2 cup butter" and "more butter for
the pan". Each has its own question, jobs and replacement. A *second use* is "plus" or "+", then
"more", "extra" or an amount, then a purpose that begins with "for" or "to", and it may be in
brackets. "1 cup plus 2 tbsp milk" is one amount, and "plus more as needed" isn't a second use.

A second use shares the first's correction and the answer about its label, unless it names another
food. So neither reaches the butter in "margarine, plus extra butter for the pan", or the feta in
"cheddar, plus extra feta for the top". Describing words don't count, so dark chocolate does cover
"extra white chocolate". Its own correction comes first, and if it has both an amount and a name,
as in "plus 2 tbsp milk for brushing", it usually has to be corrected by itself.

### Yolks and whites

With "yolks only" or "whites only" after a comma or in brackets, eggs are that many yolks or whites,
unless "or" or more eggs come first, as in "2 eggs (plus 1, yolk only)". No other remark changes an
amount, apart from "separated".

Where a count of whole eggs has "separated" straight after it, following a comma or in brackets,
it's read as two lines, whatever you avoid. So "3 eggs, separated" is "3 egg yolks" and then "3 egg
whites". Each has its own question, jobs, replacement and correction. In the steps they count as two
lines too, so "the eggs" may become "the eggs replacement".

No other wording counts, so "3 eggs, 1 separated", "3 separated eggs" and "150 g eggs, separated"
are one line of whole eggs. A saved recipe's line that you had corrected to anything but egg stays
one line, until you undo that.

**Proved:** the yolks and the whites each have the line's count, and a warning if it would have had
one. The warnings are only tested where "separated" is in square brackets.

## Correcting a line

You can correct a line to any ingredient in the table. If your brand is fine, choose "something
whose label I've checked", which makes it a *checked* line.

The box offers the ingredient that has just the name that you've typed, then those with a name that
begins with it, and then those with a name that has it further in. Each group is in the table's
order, and Enter takes the first match unless you've moved to another. Capitals, accents, hyphens
and plurals don't matter. Only a word that the table has can be a plural, so "pas" is the start of
"pasta".

When no name matches, the box offers what a line of just those words is read as, so "whole milk"
finds milk. It doesn't if that line would have an unknown word or name a second food, as "Jersey
milk" and "chicken stock" would. When nothing matches, the box says so. Then, as in an empty box,
Enter does nothing until you've moved to a choice.

The checked label is a match only if you type the start of its words, or of "label I've checked",
"I've checked" or "checked". So a stray "thin" doesn't pick it.

- **Proved:** the matches come best first, none that fits is missed, and the checked label is always
  among the choices. How well a name fits is only tested.
- **Proved:** a kept or adjusted line that you've corrected says so, as in "You've said that this is
  soy milk." A checked line has a warning of its own instead, and no other row has such a note.
- **Proved:** applying a correction to a line never crashes or hangs, though that isn't proved of
  rewriting the recipe afterwards.

## The interview

You're asked how the dish under each heading is cooked, and how each avoided line goes in. In any
dish, you're asked that of milk, buttermilk or cream that says "for brushing", "to brush", "for
glazing" or "to glaze". Brushed on top, it's a glaze. "For the glaze" is often an icing, so it
brings no new question, and nor do other words or a heading on a line of its own. In a cake that
milk is taken to be stirred in.

A recipe's oil, milk, flour, sugar and the like are its *staples*, and are taken to be in your
cupboard. Cooking spray or an oil such as orange oil doesn't count as vegetable oil for that, nor
cashew milk as almond milk.

- **Proved:** the questions on cooking stop just when they're answered for every line that has to be
  replaced.
- **Proved:** you're never asked whether you have something that you avoid, or that you've answered
  for. Once those questions stop, no line loses more jobs than if you'd listed your whole cupboard.
- **Proved:** a new recipe starts with no answers or corrections, and one that's put back with Undo
  has all of its own.

## Ready-made things

These are the table's bread, pastry, "cookies, cake or brioche", cream soup, pesto, custard, ice
cream, caramel, lemon curd, hazelnut spread, filled pasta and Worcestershire sauce. A line counts if
it's read as one of them, or you've corrected it to one. One that must be replaced is kept if you've
read its label, or else made from your cupboard, or else left out. Its loss then says what would get
it back, in the copied text too: a batch's missing ingredients, or else one with such a label.

On a line that's read as ready-made, a size such as "9-inch" or "23 cm" and the words "unbaked",
"shortcrust", "puff", "filo" and "condensed" aren't unknown. "Shortcrust" alone and "all-butter puff
pastry" are pastry, and "cream of potato soup" is cream soup. The other words don't make a line
ready-made, so "300 g filo" is unknown until you correct it to pastry.

### A label that you've read

Before any other question, the cupboard step quotes each such line and asks "Do you have this with
no egg or dairy on its label?", naming every food that you avoid. It asks even if the line says
"vegan". With a yes, the line loses nothing, and steps treat it as a checked line.

The answer is saved with that line of that recipe, and you can see it and change it in the cupboard
step. Until you answer, it counts as no. If you reword the line, you're asked afresh. "Forget my
answers" is for the cupboard, and leaves it alone. A new answer takes the old one's place.

- **Proved:** a yes never covers a food that its question didn't name. An avoided ingredient is kept
  just when it's ready-made and your yes lists every food that you avoid. Its row then says "Use the
  one whose label shows no egg or dairy", and no other row does.
- **Proved:** you're asked until each such line, apart from a second use, has a no or a yes that
  covers your diet. So a no stands when your diet changes.

### A batch that you make

| It's called | One batch replaces | It takes |
|-|-|-|
| homemade pie crust | one crust of any size, or 300 g | 1¼ cups flour or gluten-free flour blend; ½ cup butter or dairy-free butter, or 6 tbsp coconut oil, shortening or lard; 3 tbsp water |
| homemade cream soup | one can of no stated size, or 300 g | 1 cup milk, or soy, oat, almond or rice milk; 2 tbsp vegetable oil; 3 tbsp flour or 2 tbsp cornstarch |
| homemade custard | 1 cup | 1 cup of one of those milks; 2 tbsp cornstarch; 2 tbsp sugar |

The crust is for pastry whose line says pie crust, pie shell, pie dough or shortcrust, and the
custard for custard whose line says so. Those words don't count after "puff", "filo", "phyllo",
"choux", "pudding" or "eggnog", unless "or" comes between. Only the line's words decide, so plain
"pastry" isn't made.

- **Proved:** a batch is whole or isn't offered. A line that could be made gets nothing, or else one
  thing from each of the batch's choices, which you have and may eat.
- For each choice you get the first that will do. You're never asked for a choice that's already
  filled, or for a batch that can't be finished.
- Amounts follow the line's. A crust's size is never its count, and a pack's size may be in brackets
  after the name. A count of anything but crusts or cans of soup, as in "2 sheets", isn't a usable
  amount by itself. With none, you get one batch, and the row says how much that makes.
- The row lists the ingredients. How to make it goes under "Make first", once for each kind, before
  any method. The differences say how it will differ.

## The new list

Your own lines stay as you wrote them unless they're adjusted, have two uses or are separated eggs.
An avoided ingredient that has no stand-in, such as whey, is left out, and its job is lost. For
sourdough starter, that job is the lift. If a loss suggests something to buy, that would get its job
back.

New amounts are metric if most of the recipe's are. Even in a recipe that uses cups, pasta, noodles,
dairy-free cheese and dairy-free chocolate come in grams, in the list and the steps, for a line
whose first amount is a weight. That isn't so of "1 cup (4 oz) cheddar". Under 12.5 g they come in
spoons wherever the nearest 5 g would be over a fifth off.

- **Proved:** there's a row for every line, and for each thing that's added. A kept line is word for
  word as it was read, and an adjusted one has its new amount. A replaced one has just its swaps'
  ingredients, with their amounts and how to prepare them.
- **Proved:** a swap's amounts are in proportion to your line's. If that has no usable amount,
  they're "as needed", or one batch. Apart from rounding, anything else that's added or changed is
  recorded as an adjustment.

### Warnings

- **Proved:** a kept or adjusted line has a warning if it names an avoided food in passing, or has
  an unknown word, as in "broccoli, in béchamel". Correcting the line quiets that, and a yes about
  its label quiets it for the words of its name.
- **Proved:** no correction hides an avoided accompaniment. The line is replaced or has a warning,
  whatever you've corrected it to.
- **Proved:** a replaced line has a warning just for an unknown word in its name, another kind of
  food, or a further amount. Correcting the line quiets the first two.
- A kept line with both an avoided food and an unknown word says both. A checked line has only its
  own warning.
- A yes about a label doesn't quiet a second food, as in "cheese tortellini". A name that's said
  twice, as in "saltine crackers", isn't one.

### Liquid and fat

Each part, such as a frosting, is balanced by itself, toward the liquid and fat of the original. The
differences say if it falls well short. These stay out of the balance:

- Glazes, foams, toppings, batches, what's for the pan, and a sourdough starter's water.
- A replaced line that's all "to serve", "for drizzling", "for garnish" or the like.
- A kept line that says "for", or "to" and then serve, taste, fry, grease, brush, glaze, boil or
  cover, or that follows "with", as the water does in "1 egg beaten with 1 tbsp water".
- In a dish that's shaped by hand, all of your kept lines, apart from milk and egg.

A kept line is counted but never adjusted if it has a further amount, an unknown word in its name,
or an avoided food in passing. "1 cup muscovado sugar" is such a line until you correct it.

- **Proved:** balancing adds no new ingredient but water or vegetable oil. It may also increase a
  liquid or a fat that's in the list, and no limit on that is proved.
- **Proved:** each adjustment brings the liquid or fat closer to its target. That's checked on every
  call, and one that wouldn't isn't made. That the target is the original's is only tested.

### Oils

Only a *cooking oil* is adjusted. Its line calls it just oil, or vegetable, canola, rapeseed,
sunflower, corn, peanut, avocado, olive or coconut oil, or you've corrected the line to one of the
table's oils. Describing words such as "neutral" don't matter. Only the words decide, so "hot oil"
is adjusted, and walnut oil isn't, even by the cup.

Any other oil stays as you wrote it, in the list and the steps. That's so for "orange oil", "lemon
olive oil", "oil of cloves", "oil (sesame)", "olive oil or walnut oil" and cooking spray. Its fat
still counts, and what's lost is made up without it.

**Proved:** a kept line that's read as an oil of another food keeps its amount in the list. Leaving
an unknown oil alone is only tested.

### Sweetened plant milk

The cupboard step has a tick box, "My plant milk is sweetened". It starts unticked, is remembered
for every recipe, even after "Forget my answers", and changes no question.

The milk that counts is the soy, oat, almond or rice milk that the page mixes into a part, going by
the new list's amounts. Your own kept milk doesn't count, even if it's adjusted. Nor does anything
that stays out of the balance.

- **Proved:** with the box unticked, no sugar is ever taken off in the list.
- **Proved:** ticking it changes no swap, liquid or fat, and no amount in the list but that of one
  line of sugar in each part. If a line changes, it's the heaviest that may be adjusted, or the
  first of equals. Before rounding, it loses 2 tsp of its own sugar for each cup of milk that
  counts, but never more than half. That it ends up less is checked on every call.
- Such a line does change, in the list and the steps, unless rounding leaves no less. A tenth of a
  milliliter doesn't count as less, so "2/3 cup" is never adjusted to ⅔ cup. Syrup, honey, and sugar
  that stays out of the balance or has no usable amount are left alone.
- **Proved:** if the box is ticked and milk that counts goes in, the differences say so.
- Where sugar comes off a part, they say "There's less sugar, since your plant milk is sweetened."
  Where none does, even if the milk is "as needed", they say "Your sweetened plant milk will make
  this a little sweeter." A recipe with a part of each sort has both.

## The method

An unknown word in a step gets no warning, so every method ends with the note "Only foods that this
page knows were checked in these steps." A word for a food that you don't avoid stays.

### Which line a name means

A step's name for an avoided food may mean any of these lines, as they were written or as corrected.

- It may mean a line of that kind of food that's replaced or left out.
- It may mean a checked line that names that food. Both of "butter or margarine" count, but not a
  like food, such as feta for cheddar or butter for margarine. A line with no name that the page
  knows, such as "100 g Stork", is never matched.
- It may mean a kept line that's one of the food's safe forms in this table.

| A step's | May be the list's |
|-|-|
| milk or skim milk | milk, or skim, soy, oat, almond, rice or coconut milk |
| cream | coconut cream or half-and-half |
| butter or margarine | dairy-free butter |
| yogurt | soy or coconut yogurt |
| cheese, cream cheese, chocolate or mayonnaise | dairy-free or egg-free kind. Plain "cheese" is any cheese |
| egg | yolk, white, egg replacer, flax egg or chia egg |
| flour | any flour |
| pasta or noodles | dried pasta, egg pasta or rice noodles |
| breadcrumbs | panko |

Of several lines, it means those that have the most of its words in a row, so beside vegan butter
and ghee, "the butter" is the vegan butter. Where words don't decide, a checked "milk" comes before
"skim milk" or "oat milk". If a line that's replaced or left out fits as well as any, no kept line
is matched. So with cheddar checked and parmesan replaced, "the cheddar" is the checked one, but
"the cheese" is the parmesan.

With no line of its own, a plain "milk" is *short* for evaporated milk, condensed milk or
buttermilk, and a plain "cream" for sour cream. The step then reads as though it had given the full
name, amounts included, though any of your words that stay are as you wrote them. "Skim milk" and
"whipped cream" aren't plain.

Nothing else counts, however it sounds and whatever it's there for. "The butter" isn't peanut
butter, shortening or oil, and "the cream" isn't coconut milk. A line's amount or purpose never
decides, so "serve with milk" means the batter's milk too.

### What the name becomes

| It means | It becomes | For example |
|-|-|-|
| lines with one replacement | the replacement's name | the flax egg |
| lines with different replacements | its own words and "replacement" | the milk replacement |
| a line that's left out, or none | struck out | the butter (leave this out) |
| kept lines with one name | that name, in small letters and without words such as "warm". A corrected line gives its new ingredient's name | the almond milk |
| checked lines | its own words and amount, with a mark | 1 cup chocolate chips (the one you checked) |
| kept lines with different names, or checked lines that it's only short for | its own words, with a mark | the milk (check the list) |

A batch's line gives the batch's name, but a step's "puff pastry" or "pudding" is never a batch,
unless that line has the word too.

If only your correction makes a line an avoided food, a step marks the last word of your name for
it, as in "Melt 100 g Stork (check the list)". A word that has no capital on your line isn't marked
at the start of a sentence, where "Spread" may be a verb.

These three rules hold whichever lines are matched. Picking the right name or verb, when to rename
rather than mark, and leaving the rest of the step alone are only tested.

- **Proved:** a name that isn't matched to kept lines is struck out or renamed. Its new name is that
  of a swap in the list, ends in "replacement", or is "beat", "grease" or "greased". The old words
  may follow in brackets.
- **Proved:** a name that is matched to kept lines is never struck out or given a swap's name. It
  becomes one of those verbs, takes the name of one of those lines, which is never an ingredient
  that you avoid, or stays with a mark. That mark is "(the one you checked)" just when all of them
  are checked, and the name isn't only short for theirs.
- **Proved:** a name that's short for a line with a replacement is never struck out.

### Amounts in the method

An amount just before the name of a replaced or adjusted ingredient becomes the same share of what
the new list gives. "Of", "of the" and describing words such as "warm" may come between. A time, a
temperature, a pan size, another ingredient's amount or a share such as "half the butter" isn't
taken for its amount.

**Proved:** a share is never more than the list's amount, and is exactly that amount if it's the
whole. It's rounded as any amount is. How large a share a step asks for, and that the step shows the
result, are only tested.

The page doesn't guess a share when the replacement is a mixture, when the line or the step has no
usable amount, when the step asks for more than the line has, or when several lines could be meant.
It writes "the flax egg (in place of 2 eggs)", or for an adjusted line, "4 cups water (check the
list)". Two lines of one ingredient always count as several, whatever their amounts. Plain "oil" may
be any of the oils, and plain "sugar" any of the sugars, but powdered sugar is only ever its own
line.

An amount that's alone in brackets straight after a name, with or without "about", follows the same
rules and stays in its brackets. So "the cheese (2 cups)" becomes "the nutritional yeast (⅔ cup)",
or with no share, "the nutritional yeast (in place of 4 cups cheese)" or "the water (4 cups) (check
the list)". With an amount on each side, the bracket is dropped if they agree, and otherwise both
are marked as old.

These ways of writing an amount aren't followed. They stay as written and aren't marked, so go by
the list.

- After the name in any other way, or away from it: "the milk (1 cup, warmed)", "add 1 cup of it",
  "the eggs, 2 at a time".
- One amount for several things, "1 cup each of milk and water", or the first of two amounts for one
  thing, "1 cup or 2 sticks butter".
- Without a number and a unit that the page knows: "a few tbsp", "a knob of", "2 glasses of", "both
  eggs". Only eggs are counted without a unit.
- Before a name or a describing word that the page doesn't know: "100 g Stork", "1 cup Jersey milk".
  It knows common kitchen words, those that end in -ed or -ly, and those on the ingredient's line.
- Of something made from the ingredient: "1 cup of the milk mixture", "2 cups cheese sauce".
- With a point and then a capital, "1 c. Milk", which is read as two sentences. Names such as
  Parmesan are an exception.

### Names that aren't the food

**The dish itself.** Bread, cake, pastry and custard contain avoided foods, but in "bake the
cookies" they're what you're making. So unless the list has a line for one, its name stays. After
"with", or "serve … on" or "over", it's marked, as in "Serve with custard (check for egg and
dairy)", unless "the" or another word that isn't a food or a describing word comes between. It isn't
marked anywhere else. A checked line counts only under its own name, so a checked "cake mix" doesn't
mark "bake the cake".

"Cake" and "cookies" are renamed or struck out only if one of your lines for such baking has that
word. So graham crackers or cake flour leave "Chill the cake" and "Crush the cookies" alone, while
"Bake the cookies" is struck out when cookie crumbs are.

**Tools.** A food's name stays when it's between "a" or "an" and a tool, such as a knife, beater,
grater, pan, tin or dish. A sheet, plate, stand or bag counts only in such names as "a cookie
sheet", since "a pastry sheet" is food. No other word may come between, so "the butter knife" and "a
small butter knife" are taken for butter. "A cheese dish" stays even where it's something to eat,
and "a buttered dish" becomes "a greased dish".

**Verbs.** At the start of a sentence, "Cream" and "Butter" become "Beat" and "Grease", unless the
next thing is punctuation, "or", "is", "goes", "should", "must", "can", "may" or "will". So "Butter
should be soft" comes out right, but "Cream makes it richer" is taken for an order. "Cream cheese"
is always the cheese. Within a sentence they're verbs only in such phrases as "then butter a tin",
and "and cream together" is always taken for one.

## The code

site/src/rules has the rules, with no vars or views. site/src/screens has a file for each address,
site/src/parts has the views that they draw, and site/src/saved.stet has the state. Tests are beside
the code, in files that are named for a module or a subject, and share a helpers.tests.

Start at rewrite.stet. A recipe passes through these files of site/src/rules, in this order.

| The job | Start at | It uses |
|-|-|-|
| Reading the list | recipe.stet | clauses.stet and uses.stet to cut it into lines, corrections.stet for what you've said of them, and separated_eggs.stet |
| Reading a line | line_reader.stet | lines.stet for the type, mentions.stet and vocabulary.stet for its foods, name_ends.stet for where its name ends, line_amounts.stet, unknown_words.stet, purposes.stet, oils.stet and batch_lines.stet |
| The interview | cooking.stet, stocktaking.stet | avoided_lines.stet for which lines have to be replaced |
| Rewriting the list | rewrite.stet | tasks.stet for the jobs, plans.stet for the swaps, balance.stet for the liquid and fat, and sugar.stet. rewritten_parts.stet spells out its claims |
| Rewording the steps | method.stet | meanings.stet for what a name means, with kept_lines.stet and verbs.stet, and step_amounts.stet. safe_steps.stet spells out its claims |
| What you read | rows.stet, differences.stet | wording.stet for the warnings |

The page uses Stet's look, icons, dialog, combobox, toasts and data table. It leaves three parts
that might have fitted. The steps are links and not tabs, so that Back moves between them. The diet
is checkboxes and not a MultiSelect, so that all eight foods are in view. And the new recipe isn't a
diff_view, since each changed line needs its own instructions and warnings. The correction box has
the combobox's keys but draws its own field and list, since a Combobox that's always open always has
an option ready for Enter.
