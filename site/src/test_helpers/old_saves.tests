// Saves and backups that earlier versions of the page wrote, which have to go on opening.

// The sample, as the page wrote it before there were labels.
pub const sample_before_labels = [
  `{"items":[[1,{"name":"Cheese powder","body":{"ingredient":{"supplier":"Dale & Daughters","statement":{"text":"Cheddar cheese (pasteurized milk, salt, cultures, enzymes [microbial rennet, lipase]), whey, emulsifier (disodium phosphate), color (annatto [carrier: sunflower oil]). May contain soy.","marks":[{"span":{"start":0,"end":14},"allergen":"milk","certainty":"definite"},{"span":{"start":28,"end":32},"allergen":"milk","certainty":"definite"},{"span":{"start":87,"end":91},"allergen":"milk","certainty":"definite"},{"span":{"start":180,"end":183},"allergen":"soy","certainty":"possible"}],"dismissed":[],"is_read":true,"recalled":[]}}}}],`,
  `[2,{"name":"Corn masa","body":{"ingredient":{"supplier":"Molino Verde","statement":{"text":"Whole white corn, lime. Milled on equipment that also processes wheat.","marks":[{"span":{"start":64,"end":69},"allergen":"gluten","certainty":"possible"}],"dismissed":[],"is_read":true,"recalled":[]}}}}],`,
  `[3,{"name":"Onion powder","body":{"ingredient":{"supplier":"Harbor Spice","statement":{"text":"Dried onion, anti-caking agent (E551). Packed in a facility that also handles celery.","marks":[{"span":{"start":78,"end":84},"allergen":"celery","certainty":"possible"}],"dismissed":[],"is_read":true,"recalled":[]}}}}],`,
  `[4,{"name":"Peanuts","body":{"ingredient":{"supplier":"Red Clay Farms","statement":{"text":"Blanched peanuts. May contain traces of tree nuts.","marks":[{"span":{"start":9,"end":16},"allergen":"peanut","certainty":"definite"},{"span":{"start":40,"end":49},"allergen":"tree_nuts","certainty":"possible"}],"dismissed":[],"is_read":true,"recalled":[]}}}}],`,
  `[5,{"name":"Soy sauce powder","body":{"ingredient":{"supplier":"Kuro Brewing","statement":{"text":"Brewed sauce (water, soybeans, wheat, salt), maltodextrin, yeast extract. May contain sesame.","marks":[{"span":{"start":21,"end":29},"allergen":"soy","certainty":"definite"},{"span":{"start":31,"end":36},"allergen":"gluten","certainty":"definite"},{"span":{"start":59,"end":72},"allergen":"gluten","certainty":"possible"},{"span":{"start":86,"end":92},"allergen":"sesame","certainty":"possible"}],"dismissed":[],"is_read":true,"recalled":[]}}}}],`,
  `[6,{"name":"Smoke flavor","body":{"ingredient":{"supplier":"Harbor Spice","statement":{"text":"Maltodextrin, natural flavoring (hickory smoke, Worcestershire powder [vinegar (barley), molasses, anchovies, tamarind], whey), cocoa butter, yeast extract. Made on a shared line with mustard.","marks":[],"dismissed":[],"is_read":false,"recalled":[]}}}}],`,
  `[7,{"name":"Popping corn","body":{"ingredient":{"supplier":"Molino Verde","statement":{"text":"Whole yellow corn kernels.","marks":[],"dismissed":[],"is_read":true,"recalled":[]}}}}],`,
  `[8,{"name":"Potatoes","body":{"ingredient":{"supplier":"Fenland Growers","statement":{"text":"Potatoes (100%).","marks":[],"dismissed":[],"is_read":true,"recalled":[]}}}}],`,
  `[9,{"name":"Sea salt","body":{"ingredient":{"supplier":"Harbor Spice","statement":{"text":"Sea salt.","marks":[],"dismissed":[],"is_read":true,"recalled":[]}}}}],`,
  `[10,{"name":"Sunflower oil","body":{"ingredient":{"supplier":"Helio Oils","statement":{"text":"High oleic sunflower oil, antioxidant (rosemary extract).","marks":[],"dismissed":[],"is_read":true,"recalled":[]}}}}],`,
  `[11,{"name":"Nacho dust","body":{"seasoning":[1,3,9]}}],`,
  `[12,{"name":"Teriyaki glaze","body":{"seasoning":[5,9]}}],`,
  `[13,{"name":"Barbecue rub","body":{"seasoning":[6,3,9]}}],`,
  `[14,{"name":"Nacho triangles","body":{"product":[2,10,11]}}],`,
  `[15,{"name":"Sea salt chips","body":{"product":[8,10,9]}}],`,
  `[16,{"name":"Teriyaki peanuts","body":{"product":[4,10,12]}}],`,
  `[17,{"name":"Tortilla strips","body":{"product":[2,10,9]}}],`,
  `[18,{"name":"Party mix","body":{"product":[15,16]}}],`,
  `[19,{"name":"Barbecue popcorn","body":{"product":[7,10,13]}}],`,
  `[20,{"name":"Salted popcorn","body":{"product":[7,10,9]}}],`,
  `[21,{"name":"Main fryer","body":{"fryer":[14,15]}}],`,
  `[22,{"name":"Batch kettle","body":{"fryer":[16,17]}}]],"next_id":23}`,
].join("")

// The same, as the page wrote it before products could be paused.
pub const sample_before_pausing = [
  sample_before_labels[..sample_before_labels.size - 1],
  `,"labels":[[14,{"declared":[["gluten","possible"],["soy","possible"],["celery","possible"],["milk","definite"]]}],`,
  `[15,{"declared":[["gluten","possible"],["soy","possible"],["celery","possible"]]}],`,
  `[16,{"declared":[["gluten","possible"],["tree_nuts","possible"],["sesame","possible"],["soy","definite"],["peanut","definite"]]}],`,
  `[17,{"declared":[["milk","possible"],["gluten","possible"],["soy","possible"],["tree_nuts","possible"],["sesame","possible"],["peanut","definite"]]}],`,
  `[19,{"declared":[["celery","possible"],["milk","definite"]]}],`,
  `[20,{"declared":[]}]]}`,
].join("")

// The sample and Nut paste, which has a suggestion left by its own old wording, and another left by
// a deleted ingredient.
pub const sample_with_leftovers = sample_before_pausing.replace(
  `],"next_id":23`,
  [
    `,[23,{"name":"Nut paste","body":{"ingredient":{"supplier":"","statement":{"text":"Filberts, quarks.","marks":[],"dismissed":[],"is_read":false,`,
    `"recalled":[{"span":{"start":10,"end":16},"allergen":"milk","certainty":"definite"},{"span":{"start":10,"end":16},"allergen":"milk","certainty":"definite"}],`,
    `"leftovers":[{"mark":{"span":{"start":0,"end":8},"allergen":"tree_nuts","certainty":"definite"},"taught_by":24}]}}},"is_paused":false}]],"next_id":25`,
  ].join(""),
)
