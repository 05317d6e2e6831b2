// What a house hunter has marked as essential, so that no suggestion may loosen it.
import ./filters { Limit }
import ./names { Feature, Features }

pub data Essentials {
  price: Bool = false,
  bedrooms: Bool = false,
  area: Bool = false,
  kinds: Bool = false,
  features: Features = Features.empty(),
}

pub fn Essentials.has_limit(self, limit: Limit) -> Bool {
  match limit {
    :min_price | :max_price => @price
    :min_bedrooms | :max_bedrooms => @bedrooms
    :within => @area
  }
}

// A word in a request's `essential`. Only the JSON reader needs the features spelled out here: it
// takes one flat list of words, and quotes that list when it refuses a request.
pub type EssentialWord =
  | price
  | bedrooms
  | area
  | kinds
  | garden
  | parking
  | balcony
  | step_free
  | chain_free

// Every feature can be marked, so a new one can't be forgotten above.
claim every feature: Feature {
  any word: EssentialWord { word.name == feature.name }
}

pub fn Essentials.new(words: [EssentialWord]) -> Essentials {
  claim result.are_named_by(words)

  marked = EssentialWord.all.filter(word => words.has(word))
  features = Feature.all.filter(feature => marked.any(word => word.name == feature.name))
  Essentials {
    price: marked.has(:price),
    bedrooms: marked.has(:bedrooms),
    area: marked.has(:area),
    kinds: marked.has(:kinds),
    features: Features.from_list(features),
  }
}

pub spec fn Essentials.are_named_by(self, words: [EssentialWord]) -> Bool {
  @price == words.has(:price)
    and @bedrooms == words.has(:bedrooms)
    and @area == words.has(:area)
    and @kinds == words.has(:kinds)
    and every feature: Feature {
      @features.has(feature) == any word in words { word.name == feature.name }
    }
}
