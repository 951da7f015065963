// What recipes call each ingredient. Capitals, accents, hyphens and plurals don't matter, and the
// longest name wins, which keeps "peanut butter" and "cream of tartar" out of the dairy.

import ./ingredients { Ingredient }

// An ingredient also goes by its label. Names are separated by commas.
pub table other_names(ingredient: Ingredient) -> Str {
  :egg                 => "egg wash, egg substitute, powdered egg"
  :egg_yolk            => "yolk"
  :egg_white           => "egg whites, whites, meringue, albumen"
  :milk                => "goat milk, sweet milk"
  :skim_milk           => "skimmed milk, nonfat milk, fat free milk"
  :half_and_half       => "single cream, light cream"
  :cream               => "heavy cream, double cream, whipping cream, whipped cream, clotted cream, cool whip"
  :buttermilk          => "kefir, sour milk, soured milk"
  :ghee                => "clarified butter"
  :yogurt              => "yogurt, yoghurt, labneh, skyr"
  :sour_cream          => "soured cream, creme fraiche, crema"
  :cream_cheese        => "mascarpone, mascarpone cheese, soft cheese, neufchatel"
  :ricotta             => "ricotta, ricotta cheese, cottage cheese, quark"
  :cheese              => """
    cheddar, mozzarella, gruyere, emmental, gouda, feta, brie, provolone, monterey jack, paneer,
    halloumi, gorgonzola, stilton, fontina, queso, velveeta, burrata, colby, swiss, goat cheese
    """
  :parmesan            => "parmesan cheese, parmigiano, reggiano, pecorino, romano, romano cheese, grana padano, asiago"
  :milk_powder         => "powdered milk, dry milk, dried milk, malted milk, milk solids, buttermilk powder"
  :casein              => "caseinate"
  :stock               => "broth"
  :juice               => "orange juice, apple juice, pineapple juice, cider"
  :coffee              => "coffee, tea, espresso"
  :wine                => "wine, rum, brandy, sherry, whiskey, bourbon, vodka"
  :lemon_juice         => "lime juice"
  :vinegar             => "balsamic"
  :oil                 => "oil, canola, rapeseed oil, sunflower oil, cooking spray"
  :lard                => "dripping, bacon fat, bacon grease, suet"
  :flour               => "all purpose flour, bread flour, cake flour, pastry flour, wheat flour"
  :wheat               => "wheat, barley, rye, semolina, couscous, bulgur, spelt, bran, beer, malt, matzo meal"
  :oats                => "oat, oatmeal, oat flour"
  :rice                => "rice flour, quinoa"
  :cornmeal            => "polenta, grits, masa, corn meal"
  :cornstarch          => "cornflour, corn starch"
  :starch              => "potato starch, tapioca, tapioca starch, tapioca flour, arrowroot"
  :nuts                => """
    almond, walnut, pecan, hazelnut, pistachio, pine nut, macadamia, almond flour, almond meal,
    almond butter, nut butter, cashew butter, marzipan
    """
  :cashews             => "cashew"
  :peanuts             => "peanut butter"
  :coconut             => "coconut flour"
  :soybeans            => "soy, soya, edamame, miso, tamari, tempeh"
  :chickpeas           => "garbanzo, garbanzo bean"
  :beans               => "pea, bean, lentil, butter bean, kidney bean, snap pea, sugar snap pea"
  :flaxseed            => "flax, flaxseed, flax seed, linseed, flax egg"
  :chia                => "chia, chia egg"
  :seeds               => "sesame, tahini, sunflower seed, poppy seed, pumpkin seed"
  :sugar               => "icing sugar"
  :syrup               => "syrup, honey, maple syrup, corn syrup, molasses, treacle, agave, jam"
  :baking_soda         => "bicarbonate of soda, bicarbonate, bicarb, soda"
  :yeast               => "sourdough starter"
  :cocoa               => "cacao, cocoa butter"
  :vanilla             => "vanilla bean, vanilla pod"
  :gelatin             => "gelatine"
  :black_salt          => "kala namak"
  :seasoning           => """
    herb, spice, pepper, peppercorn, cinnamon, nutmeg, ginger, clove, allspice, cardamom, cumin,
    coriander, paprika, turmeric, cayenne, chili, chilli, curry, oregano, basil, thyme, rosemary,
    sage, parsley, cilantro, dill, mint, chive, bay, tarragon, mace, saffron, italian seasoning
    """
  :mustard             => "dijon"
  :banana              => "banana, mashed banana"
  :applesauce          => "apple sauce"
  :pumpkin             => "pumpkin"
  :fruit               => """
    apple, pear, peach, plum, cherry, berry, blueberry, strawberry, raspberry, blackberry, lemon,
    lime, orange, pineapple, mango, apricot, raisin, sultana, currant, cranberry, date, fig,
    rhubarb, avocado, apple butter
    """
  :vegetables          => """
    onion, shallot, scallion, leek, garlic, carrot, celery, potato, tomato, tomato sauce, passata,
    mushroom, spinach, kale, cabbage, lettuce, butter lettuce, broccoli, cauliflower, zucchini,
    courgette, eggplant, aubergine, squash, butternut, corn, cream style corn, cucumber, beet,
    bell pepper, jalapeno, olive, caper, pickle, swiss chard, asparagus
    """
  :meat                => """
    meat, fish, beef, pork, lamb, veal, chicken, turkey, bacon, ham, pancetta, steak, salmon, tuna,
    cod, shrimp, prawn, crab, anchovy
    """
  :self_rising_flour   => "self raising flour"
  :gluten_free_flour   => "gluten free flour"
  :chickpea_flour      => "gram flour, besan"
  :aquafaba            => "aquafaba"
  :egg_replacer        => "egg replacer"
  :soy_milk            => "soya milk, soymilk"
  :almond_milk         => "cashew milk, nut milk"
  :coconut_milk        => "coconut milk"
  :coconut_cream       => "cream of coconut"
  :firm_tofu           => "tofu"
  :soy_yogurt          => "soya yogurt, soya yoghurt"
  :shortening          => "shortening, crisco"
  :plant_butter        => "vegan butter, plant butter, vegan margarine, dairy free margarine"
  :margarine           => "oleo, marge"
  :plant_cheese        => "vegan cheese"
  :plant_cream_cheese  => "vegan cream cheese"
  :creamer             => "creamer"
  :mayonnaise          => "mayo, aioli, miracle whip, salad cream, tartar sauce"
  :egg_free_mayonnaise => "vegan mayonnaise, vegan mayo, egg free mayo"
  :creamy_dressing     => "ranch, ranch dressing, caesar dressing"
  :plant_chocolate     => "vegan chocolate, vegan chocolate chip, dairy free chocolate chip"
  :chocolate           => "milk chocolate, chocolate chip, milk chocolate chip, hot cocoa"
  :hazelnut_spread     => "nutella"
  :caramel             => "caramel, toffee, butterscotch, dulce de leche, fudge, buttercream"
  :custard             => "pudding, eggnog"
  :ice_cream           => "gelato"
  :butter              => "buttered"
  :curd                => "hollandaise"
  :pasta               => "pasta, spaghetti, macaroni, penne, rigatoni, linguine, fusilli, orzo"
  :egg_pasta           => "noodle, egg noodle, fresh pasta, tagliatelle, fettuccine, pappardelle, lasagna, lasagne"
  :filled_pasta        => "tortellini, ravioli"
  :bread               => "toast, bun, crouton, cracker, saltine, flour tortilla"
  :breadcrumbs         => "bread crumb"
  :panko               => "panko, panko breadcrumb, panko bread crumb"
  :rich_baking         => "cookie, cake, graham cracker, brioche, challah, biscuit, ladyfinger, croissant, wafer"
  :pastry              => "pastry, pie crust, pie shell, pie dough"
  :cream_soup          => "cream of mushroom soup, cream of chicken soup, cream of celery soup"
  :soy_sauce           => "soya sauce"
  :worcestershire      => "worcestershire"
  :ketchup             => "catsup"
  _                    => ""
}

// These are filed under a staple, but having one isn't having that staple.
pub const look_alikes: List<Text> = [
  "cooking spray", "balsamic", "goat milk", "cashew milk", "nut milk",
]

// Words that can stand beside an ingredient's name without adding anything to it.
pub const plain_words = """
  a an and of or the some few little more extra about plus optional such as x
  large medium small big jumbo whole half thin thick fine coarse heaped good quality organic free
  range fresh freshly frozen dried dry canned tinned raw ripe overripe very cold warm hot lukewarm
  boiling ice iced room temperature soft softened melted cooled chilled beaten whisked sifted packed
  lightly firmly finely roughly thinly coarsely chopped diced minced sliced grated shredded crushed
  ground cubed peeled toasted flaked desiccated crumbled cooked uncooked boiled hard drained
  squeezed smoked lean boneless skinless salted unsalted sweetened unsweetened plain strong full low
  reduced fat semi sweet semisweet bittersweet dark light white brown black red green yellow golden
  granulated caster superfine powdered confectioner demerara kosher sea table pure virgin
  neutral cooking baking instant active quick old fashioned greek natural sharp mature heavy blue
  italian flat baby spring russet wholemeal elbow extract essence powder paste puree zest juice rind
  peel leaf leaves sprig stalk rib head bunch handful knob splash pinch slice piece chunk crumb flake
  stick sheet can tin package packet envelope jar breast thigh fillet chop mince s
  """
