import ./allergens { Allergen }

// Words that usually mean an allergen, so that even the first statement gets suggestions. The lists
// aren't complete, which is why each statement has to be read by a person.
pub table common_words(allergen: Allergen) -> Str {
  :milk        => "milk dairy whey casein caseinate lactose butter buttermilk milkfat cream cheese ghee yogurt yoghurt"
  :egg         => "egg albumen ovalbumin lysozyme mayonnaise meringue"
  :gluten      => "gluten wheat wheatflour barley rye oat spelt malt semolina durum couscous bulgur"
  :soy         => "soy soya soybean soyabean edamame miso tamari tofu"
  :peanut      => "peanut groundnut arachis"
  :tree_nuts   => "nut almond cashew hazelnut macadamia pecan pistachio walnut praline marzipan"
  :sesame      => "sesame tahini gingelly benne"
  :mustard     => "mustard"
  :celery      => "celery celeriac"
  :fish        => "fish anchovy anchovies bonito cod salmon sardine tuna"
  :crustaceans => "crustacean shellfish crab crayfish krill lobster prawn shrimp"
  :molluscs    => "mollusc mollusk shellfish clam mussel octopus oyster scallop squid"
  :lupin       => "lupin lupine"
  :sulphites   => "sulphite sulfite bisulphite bisulfite metabisulphite metabisulfite sulphur sulfur e220 e221 e222 e223 e224 e226 e227 e228"
}
