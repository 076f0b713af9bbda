// The names and the handwriting of the far ranges. None of it may hint at an answer, so it says
// nothing of views, weather, heights, buildings or where anything is.
import random { Rng }

// From the lowest ground to the highest. No name is in two rows.
const layer_names: List<List<Text>> = [
  ["Meadow", "Heath", "Common", "Downs", "Lea"],
  ["Pasture", "Moor", "Upland", "Terrace", "Brae"],
  ["Shoulder", "Bluff", "Plateau", "Ledge", "Bench"],
  ["Scree", "Buttress", "Ridge", "Spur", "Rib"],
  ["Crag", "Knoll", "Tor", "Horn", "Stump"],
  ["Crown", "Cap", "Tooth", "Bonnet", "Nub"],
]

// `count` includes the valley floor.
pub fn layer_name(index: Int, count: Int, edit rng: Rng) -> Text {
  if index == 0 { return "Valley floor" }
  names = layer_names[(index - 1) * (layer_names.size - 1) / (count - 2)]
  names[rng.below(names.size)]
}

// No title is longer than The Sleeping Marmot, which the header and the banner have room for.
const tempers: List<Text> = [
  "Drowsy", "Grumpy", "Silver", "Mossy", "Merry", "Patient", "Rusty", "Humble", "Stern", "Gentle",
  "Golden", "Shaggy", "Solemn", "Nimble", "Hungry", "Velvet", "Copper", "Jolly", "Weary", "Bold",
  "Quiet", "Crafty", "Dapper", "Amber",
]

const namesakes: List<Text> = [
  "Badger", "Ibex", "Abbot", "Kettle", "Raven", "Miller", "Otter", "Fiddler", "Hare", "Bishop",
  "Lynx", "Tinker", "Pudding", "Bear", "Duchess", "Owl", "Piper", "Toad", "Baker", "Boar",
  "Weaver", "Goose", "Cobbler", "Fox", "Teapot", "Squire", "Stoat", "Pilgrim", "Ram", "Jackdaw",
]

pub fn title(edit rng: Rng) -> Text {
  "The {tempers[rng.below(tempers.size)]} {namesakes[rng.below(namesakes.size)]}"
}

pub const senders: List<Text> = [
  "Ada", "Uncle Otto", "Greta", "Ines", "Felix", "Priya", "Tomás", "Aunt Hedy", "Yuki", "Noor",
  "Bram", "Kofi", "Sunniva", "Wen", "Marisol", "Grandpa Lou",
]

pub const messages: List<Text> = [
  "Ran out of biscuits on day two. Morale is holding.",
  "A goat ate my map, and asked for seconds.",
  "Please water the ferns. Not the plastic one.",
  "My boots and I are no longer on speaking terms.",
  "Soup again. I have started naming the dumplings.",
  "Lost one sock, found another. Calling it even.",
  "Packed four novels and no toothbrush.",
  "Learned to yodel. Was asked to unlearn it.",
  "This stamp cost more than my lunch.",
  "Tell the cat that I think of her often.",
  "Lost at cards to a nun. Send money.",
  "The cheese is older than I am, and wiser.",
  "Home on Tuesday, or some Tuesday.",
  "My knees have asked to go to the seaside next year.",
  "Did I leave the oven on? Please don't tell me.",
  "Bought you a present. Ate it. It was lovely.",
  "Somebody snores. Everyone says that it's me.",
  "The flask leaked. All my clothes taste of cocoa.",
  "I have whittled a spoon. It was meant to be a duck.",
  "Wish you were here, ideally with sandwiches.",
  "Three blisters so far. I'm collecting the set.",
  "Writing this with a borrowed pen. Keeping the pen.",
  "Porridge for breakfast, and for mending boots.",
  "Happy birthday! Late or early, I've lost track.",
  "A marmot whistled at me. I've still got it.",
  "My rucksack gains a pound every night.",
  "Have taken up the harmonica. You've been warned.",
  "Forgot the tin opener. We admire the beans daily.",
  "If the office rings, you've never heard of me.",
  "Swapped my compass for a plum cake. No regrets.",
  "The key is under the mat. The mat is in my bag.",
  "Knitted half a scarf. You may have either half.",
  "Nine days without a bath. Do open a window.",
  "Finished the crossword, with some new words of mine.",
  "Made a friend. He's a beetle, but a good listener.",
  "Having a fine time. Spelling it is the hard part.",
]
