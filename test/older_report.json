{"summary":{"published_samples":3,"shelved_samples":1,"verdicts":{"right":2,"missed":0,"false_positive":0,"wrong_direction":0,"no_data":1},"verdicts_with_shelved":{"right":2,"missed":0,"false_positive":0,"wrong_direction":0,"no_data":1}},"links":[{"cause":"rain","outcome":"moss","strength":100},{"cause":"moss","outcome":"snails","strength":100}],"questions":[{"cause":"moss","outcome":"snails","true_effect":100,"published":{"samples":1,"group_size":100,"effect":104.0,"p":0.001,"finding":"raises"},"shelved":null,"combined":{"samples":1,"group_size":100,"effect":104.0,"p":0.001,"finding":"raises"},"verdict":"right","verdict_with_shelved":"right"},{"cause":"rain","outcome":"moss","true_effect":100,"published":{"samples":2,"group_size":20,"effect":85.6,"p":0.035,"finding":"raises"},"shelved":{"samples":1,"group_size":200,"effect":108.4,"p":0.001,"finding":"raises"},"combined":{"samples":3,"group_size":220,"effect":106.3,"p":0.001,"finding":"raises"},"verdict":"right","verdict_with_shelved":"right"},{"cause":"rain","outcome":"snails","true_effect":100,"published":null,"shelved":null,"combined":null,"verdict":"no_data","verdict_with_shelved":"no_data"}],"claims":[{"number":1,"lab":"ann","cause":"rain","outcome":"moss","direction":"raises","planned":false,"claimed_effect":182.7,"true_effect":100,"is_true":true,"defense_held":null,"defense_effect":null,"last_replication_held":true,"standing":0,"final_standing":10},{"number":2,"lab":"bo","cause":"moss","outcome":"snails","direction":"raises","planned":false,"claimed_effect":104.0,"true_effect":100,"is_true":true,"defense_held":null,"defense_effect":null,"last_replication_held":null,"standing":10,"final_standing":10}],"labs":[{"lab":"ann","true_claims":1,"false_claims":0,"published_samples":1,"shelved_samples":0,"reputation":0,"final_reputation":10},{"lab":"bo","true_claims":1,"false_claims":0,"published_samples":1,"shelved_samples":0,"reputation":10,"final_reputation":10},{"lab":"cy","true_claims":0,"false_claims":0,"published_samples":1,"shelved_samples":0,"reputation":2,"final_reputation":2},{"lab":"di","true_claims":0,"false_claims":0,"published_samples":0,"shelved_samples":1,"reputation":0,"final_reputation":0}]}