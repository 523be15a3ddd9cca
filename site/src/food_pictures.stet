// Guesses an emoji for a dish from the words in its name.

const unknown_dish = "🍲"

// The first row that matches wins, so kinds of dish come before their ingredients. That way a
// "chicken salad" is a salad.
const pictures: List<(Text, Text)> = [
  ("🍕", "pizza calzone pepperoni"),
  ("🍔", "burger cheeseburger hamburger slider"),
  ("🥪", "sandwich panini blt wrap"),
  ("🌮", "taco nacho quesadilla"),
  ("🌯", "burrito shawarma enchilada"),
  ("🥗", "salad caesar greens slaw"),
  ("🍜", "ramen noodle pho udon soba laksa pad"),
  ("🍝", "pasta spaghetti linguine carbonara lasagna lasagne penne ravioli gnocchi tagliatelle"),
  ("🥣", "soup chowder bisque"),
  ("🍛", "curry masala korma dal biryani"),
  ("🥘", "risotto paella stew tagine"),
  ("🍣", "sushi sashimi nigiri maki"),
  ("🥟", "dumpling gyoza bao empanada samosa"),
  ("🍢", "skewer kebab satay yakitori"),
  ("🦀", "crab"),
  ("🍰", "cake cheesecake tiramisu brownie dessert"),
  ("🥧", "pie tart quiche"),
  ("🍨", "gelato sorbet sundae ice"),
  ("🥞", "pancake waffle crepe"),
  ("🍟", "fries frites"),
  ("🐟", "fish salmon tuna bass cod trout"),
  ("🥩", "steak ribeye sirloin beef lamb"),
  ("🍖", "rib pork brisket"),
  ("🍗", "chicken wing duck turkey"),
  ("🦞", "lobster"),
  ("🍤", "shrimp prawn tempura calamari"),
  ("🦪", "oyster mussel clam scallop"),
  ("🍳", "egg omelet omelette"),
  ("🥖", "bread focaccia bruschetta naan toast"),
  ("🧀", "cheese burrata mozzarella"),
  ("🍚", "rice"),
  ("🥂", "champagne prosecco cava"),
  ("🍷", "wine chianti merlot malbec pinot rioja chardonnay sauvignon sangria"),
  ("🍺", "beer lager ale ipa stout cider pint"),
  ("🍹", "cocktail margarita mojito spritz negroni martini gin"),
  ("☕", "coffee espresso latte cappuccino"),
  ("🍵", "tea chai matcha"),
  ("🥤", "soda cola coke lemonade juice shake"),
  ("💧", "water"),
]

pub fn picture_of(dish_name: Str) -> Text {
  lowered = dish_name.lower_ascii()
  words = lowered.bytes.split_where(byte => byte is not 'a'..='z')
  for (picture, keywords) in pictures {
    for keyword in keywords.words() {
      if words.any(word => is_form_of(word, keyword)) { return picture }
    }
  }

  unknown_dish
}

fn is_form_of(word: [u8], keyword: [u8]) -> Bool {
  word == keyword or word.strip_suffix("s") == keyword
}

expect picture_of("Chicken SALAD") == "🥗"
expect picture_of("2 beers (large)") == "🍺"
expect picture_of("Steamed kale") == unknown_dish
