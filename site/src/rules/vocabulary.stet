// What recipes call each ingredient. Capitals, accents, hyphens and plurals don't matter, and the
// longest name wins, which keeps "peanut butter" and "cream of tartar" out of the dairy. The
// exceptions follow the table.

import ./ingredients { Ingredient }

// An ingredient also goes by its label. Names are separated by commas.
pub table other_names(ingredient: Ingredient) -> Str {
  :egg                 => "egg wash, egg substitute, powdered egg"
  :egg_yolk            => "yolk"
  :egg_white           => "egg whites, whites, meringue, albumen"
  :milk                => "goat milk, sweet milk"
  :skim_milk           => "skimmed milk, nonfat milk, fat free milk"
  :half_and_half       => "single cream, light cream"
  :cream               => "heavy cream, double cream, whipping cream, whipped cream, clotted cream, cool whip"
  :buttermilk          => "kefir, sour milk, soured milk"
  :ghee                => "clarified butter"
  :yogurt              => "yogurt, yoghurt, labneh, skyr"
  :sour_cream          => "soured cream, creme fraiche, crema"
  :cream_cheese        => "mascarpone, mascarpone cheese, soft cheese, neufchatel"
  :ricotta             => "ricotta, ricotta cheese, cottage cheese, quark"
  :cheese              => """
    cheddar, mozzarella, gruyere, emmental, gouda, feta, brie, provolone, monterey jack, paneer,
    halloumi, gorgonzola, stilton, fontina, queso, velveeta, burrata, colby, swiss, goat cheese
    """
  :parmesan            => "parmesan cheese, parmigiano, reggiano, pecorino, romano, romano cheese, grana padano, asiago"
  :milk_powder         => "powdered milk, dry milk, dried milk, milk solids, buttermilk powder"
  :casein              => "caseinate"
  :stock               => "broth"
  :juice               => "orange juice, apple juice, pineapple juice, cider"
  :coffee              => "coffee, tea, espresso"
  :wine                => "wine, rum, brandy, sherry, whiskey, bourbon, vodka"
  :lemon_juice         => "lime juice"
  :vinegar             => "balsamic"
  :oil                 => "oil, canola, rapeseed oil, sunflower oil, cooking spray"
  :lard                => "dripping, bacon fat, bacon grease, suet"
  :flour               => "all purpose flour, bread flour, cake flour, pastry flour, wheat flour"
  :wheat               => "wheat, barley, rye, semolina, couscous, bulgur, spelt, bran, beer, malt, matzo meal"
  :oats                => "oat, oatmeal, oat flour"
  :rice                => "rice flour, quinoa"
  :cornmeal            => "polenta, grits, masa, corn meal"
  :cornstarch          => "cornflour, corn starch"
  :starch              => "potato starch, tapioca, tapioca starch, tapioca flour, arrowroot"
  :nuts                => """
    almond, walnut, pecan, hazelnut, pistachio, pine nut, macadamia, almond flour, almond meal,
    almond butter, nut butter, cashew butter, marzipan
    """
  :cashews             => "cashew"
  :peanuts             => "peanut butter"
  :coconut             => "coconut flour"
  :soybeans            => "soy, soya, edamame, miso, tamari, tempeh"
  :chickpeas           => "garbanzo, garbanzo bean"
  :beans               => "pea, bean, lentil, butter bean, kidney bean, snap pea, sugar snap pea"
  :flaxseed            => "flax, flaxseed, flax seed, linseed, flax egg"
  :chia                => "chia, chia egg"
  :seeds               => "sesame, tahini, sunflower seed, poppy seed, pumpkin seed"
  :powdered_sugar      => "icing sugar, confectioners sugar"
  :syrup               => "syrup, honey, maple syrup, corn syrup, molasses, treacle, agave, jam"
  :baking_soda         => "bicarbonate of soda, bicarbonate, bicarb, soda"
  :cocoa               => "cacao, cocoa butter"
  :vanilla             => "vanilla bean, vanilla pod"
  :gelatin             => "gelatine"
  :black_salt          => "kala namak"
  :seasoning           => """
    herb, spice, pepper, peppercorn, cinnamon, nutmeg, ginger, clove, allspice, cardamom, cumin,
    coriander, paprika, turmeric, cayenne, chili, chilli, curry, oregano, basil, thyme, rosemary,
    sage, parsley, cilantro, dill, mint, chive, bay, tarragon, mace, saffron, italian seasoning
    """
  :mustard             => "dijon"
  :banana              => "banana, mashed banana"
  :applesauce          => "apple sauce"
  :pumpkin             => "pumpkin"
  :fruit               => """
    apple, pear, peach, plum, cherry, berry, blueberry, strawberry, raspberry, blackberry, lemon,
    lime, orange, pineapple, mango, apricot, raisin, sultana, currant, cranberry, date, fig,
    rhubarb, avocado, apple butter
    """
  :vegetables          => """
    onion, shallot, scallion, leek, garlic, carrot, celery, potato, tomato, tomato sauce, passata,
    mushroom, spinach, kale, cabbage, lettuce, butter lettuce, broccoli, cauliflower, zucchini,
    courgette, eggplant, aubergine, squash, butternut, corn, cream style corn, cucumber, beet,
    bell pepper, jalapeno, olive, caper, pickle, swiss chard, asparagus
    """
  :meat                => """
    meat, fish, beef, pork, lamb, veal, chicken, turkey, bacon, ham, pancetta, steak, salmon, tuna,
    cod, shrimp, prawn, crab, anchovy
    """
  :self_rising_flour   => "self raising flour"
  :gluten_free_flour   => "gluten free flour"
  :chickpea_flour      => "gram flour, besan"
  :aquafaba            => "aquafaba"
  :egg_replacer        => "egg replacer"
  :soy_milk            => "soya milk, soymilk"
  :almond_milk         => "cashew milk, nut milk"
  :coconut_milk        => "coconut milk"
  :coconut_cream       => "cream of coconut"
  :firm_tofu           => "tofu"
  :soy_yogurt          => "soya yogurt, soya yoghurt"
  :shortening          => "shortening, crisco"
  :plant_butter        => "vegan butter, plant butter, vegan margarine, dairy free margarine"
  :margarine           => "oleo, marge"
  :plant_cheese        => "vegan cheese"
  :plant_cream_cheese  => "vegan cream cheese"
  :creamer             => "creamer"
  :mayonnaise          => "mayo, aioli, miracle whip, salad cream, tartar sauce"
  :egg_free_mayonnaise => "vegan mayonnaise, vegan mayo, egg free mayo"
  :creamy_dressing     => "ranch, ranch dressing, caesar dressing"
  :plant_chocolate     => "vegan chocolate, vegan chocolate chip, dairy free chocolate chip"
  :chocolate           => "milk chocolate, chocolate chip, milk chocolate chip, hot cocoa"
  :hazelnut_spread     => "nutella, hazelnut spread"
  :caramel             => "caramel, toffee, butterscotch, dulce de leche, fudge, buttercream"
  :custard             => "pudding, eggnog"
  :ice_cream           => "gelato"
  :butter              => "buttered"
  :curd                => "hollandaise"
  :pasta               => "pasta, spaghetti, macaroni, penne, rigatoni, linguine, fusilli, orzo"
  :egg_pasta           => "noodle, egg noodle, fresh pasta, tagliatelle, fettuccine, pappardelle, lasagna, lasagne"
  :filled_pasta        => "tortellini, ravioli"
  :bread               => "toast, bun, crouton, cracker, saltine, flour tortilla"
  :breadcrumbs         => "bread crumb"
  :panko               => "panko, panko breadcrumb, panko bread crumb"
  :rich_baking         => "cookie, cake, graham cracker, brioche, challah, biscuit, ladyfinger, croissant, wafer"
  :pastry              => "pastry, pie crust, pie shell, pie dough, shortcrust, all butter puff pastry"
  :cream_soup          => """
    cream of mushroom soup, cream of chicken soup, cream of celery soup, cream of potato soup
    """
  :soy_sauce           => "soya sauce"
  :worcestershire      => "worcestershire"
  :ketchup             => "catsup"
  _                    => ""
}

// These begin no longer name, so "hazelnuts spread on a tray" are nuts, and not hazelnut spread.
pub const lone_words: List<Text> = ["hazelnuts"]

// Powdered sugar has more names than its row could list, such as "icing (powdered) sugar". So
// "sugar" is powdered if one of these words comes after it or before it.
pub const powder_after_sugar: List<Text> = ["powdered", "confectioner", "confectioners"]
pub const powder_before_sugar: List<Text> = powder_after_sugar + ["icing"]

// These may come between such a word and the "sugar" that follows it.
pub const between_powder_and_sugar: List<Text> =
  powder_before_sugar + ["white", "'", "’", "s", "-", "/", "(", ")"]

// These are filed under a staple, but having one isn't having that staple.
pub const look_alikes: List<Text> = [
  "cooking spray", "balsamic", "goat milk", "cashew milk", "nut milk",
]

// Words that can stand beside an ingredient's name without adding anything to it.
pub const plain_words = """
  a an and of or the some few little more extra about plus optional such as x
  large medium small big jumbo whole half thin thick fine coarse heaped good quality organic free
  range fresh freshly frozen dried dry canned tinned raw ripe overripe very cold warm hot lukewarm
  boiling ice iced room temperature soft softened melted cooled chilled beaten whisked sifted packed
  lightly firmly finely roughly thinly coarsely chopped diced minced sliced grated shredded crushed
  ground cubed peeled toasted flaked desiccated crumbled cooked uncooked boiled hard drained
  squeezed smoked lean boneless skinless salted unsalted sweetened unsweetened plain strong full low
  reduced fat semi sweet semisweet bittersweet dark light white brown black red green yellow golden
  granulated caster superfine powdered confectioner demerara kosher sea table pure virgin
  neutral cooking baking instant active quick old fashioned greek natural sharp mature heavy blue
  italian flat baby spring russet wholemeal elbow extract essence powder paste puree zest juice rind
  peel leaf leaves sprig stalk rib head bunch handful knob splash pinch slice piece chunk crumb flake
  stick sheet can tin package packet envelope jar breast thigh fillet chop mince s
  """

// The lists below are for the rest of a line, where more words are harmless than in a name. They
// leave out any that may stand for a food, such as "breaded", "creamed" or "glazed".
pub const remark_words = """
  above according across additional after again against ahead all almost along alongside also
  although always another any anything apart are aside at available away be been before beforehand
  below best better between both but by contain contains could depending desired do does down during
  e eg either else enough especially etc even favorite favourite find first for from further get go
  had has have here how however i ideally if in including inside instead into is it just keep last
  later least left leftover like looks made make makes may maybe most much my near necessary need
  needed no not off on once only onto other our out over own per plenty possible prefer preferably
  preferred rather ready really recipe recommended regular remainder remaining required rest same
  see should similar so still style substitute than that their them then these they this those
  though through throughout till too total twice under underneath until up use used using usually
  want way we well what whatever when where which whichever while will with without work works would
  you your

  add added adjust baked bashed blanched blended blitzed bloomed boil boned bottled braised break
  brewed broil broiled broken brought browned bruised brushed burnt butterflied candied caramelised
  caramelized charred chill cleaned combined cook cool cored covered cracked crush crystallised
  crystallized cut debearded deboned defrosted deseeded destalked destemmed destoned deveined
  diluted discard discarded dissolved divided drain dusted filleted filtered flattened fried
  gathered grilled gutted halve halved heat heated hulled husked intact juiced julienned kept leave
  loosened mashed measure measured melt microwaved milled mixed moistened parboiled pared patted
  picked pickled pitted plumped poached pounded preheated prepared pressed pricked proofed pulled
  pulsed pureed put quartered reconstituted refrigerated reheated rehydrated remove removed reserve
  reserved riced rinse rinsed roasted rolled rubbed sauteed save saved scalded scooped scored
  scraped scrubbed seared seasoned seeded segmented separated set shake shaken shaved shelled
  shucked sieved sift simmered skimmed skinned slit slivered smashed snapped snipped soak soaked
  sorted spiralized split spooned sprinkled spun squeeze steamed steeped stemmed stewed stirred
  stoned strained stripped tailed tear thaw thawed thinned tied topped torn tossed trim trimmed
  uncut undrained unpeeled unwaxed warmed wash washed weighed whipped whisk whizzed wilted wiped
  wrapped zested

  basting blanching blending browning brushing dabbing decorating decoration dipping dredging
  drizzling dusting finish finishing flavor flavoring flavour flavouring flouring fry frying garnish
  garnishing glazing grease greasing grilling kneading lining marinating mixing moisten oiling
  poaching rimming rinsing roasting rolling sauteing scatter scattering searing season seasoning
  serve served serving shaping simmering soaking spreading sprinkle sprinkling steaming steeping
  stir stirring sweeten taste thicken thickening thinning top tossing whisking

  al barely bigger bite bought clean completely cooler crisp crossways crosswise deep dente diagonal
  diagonally equal evenly finer firm fully generously gently heavily homemade horizontally larger
  lengthways lengthwise liberally long longer loose loosely mild nearly nice outer overnight partly
  rough runny separately shallow short size sized slightly smaller smooth soften sour spicy stale
  stiff tart tender tepid thicker thickly thinner thoroughly tight tightly tiny together tough
  vertically warmer wet wide widthways woody young
  """

// These may be plurals too. Those above may not, since "crisps" and "sprinkles" are foods.
pub const remark_nouns = """
  angle bias blade blender bone bottom bowl brand bulb cap choice cob colander core day dice
  direction dish end excess eye flesh foil fork fridge frond gill grain grate grater griddle grill
  hand hole home hour husk ingredient instruction jacket kernel kind knife label layer length liquid
  mandoline membrane microplane microwave min minute mixer mold moon mortar mould night note oven
  pan paper part peak peeler pestle pin pip pit pith plate pod pot processor pulp rack ramekin root
  saucepan segment shell shop side sieve skewer skillet skin sodium sort spoon steamer stem stone
  store strainer string surface tail tap temp thickness thumb time tip towel tray twine type variety
  vein wedge width wok
  """

// These go with an amount, besides its unit.
pub const measuring_words = """
  one two three four five six seven eight nine ten eleven twelve couple quarter third fourth halves
  approx approximately around each generous heaping less level leveled levelled minus rounded scant
  to weight celsius degree f fahrenheit cm inch mm
  """

// These say how a thing is cut or packed.
pub const shapes = """
  ball bar baton bit bottle box coin cube disc disk drop floret glass julienne matchstick ribbon
  ring round sachet shred sliver square strip
  """

// These are harmless only as what a line is for, as in "to glaze" or "for the sauce".
pub const purposes = """
  base baste batter blend brine brush coat coating cover crumble crust decorate deglaze dip dissolve
  dough dredge dressing drizzle dust filling frosting glaze gravy icing knead line loaf loosen
  marinade mix mixture muffin pie roll salad sauce soup spread streusel stuffing topping
  """
