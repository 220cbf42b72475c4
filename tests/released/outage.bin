¢BàËÍ5
p³š#ˆÈ¼èùÈZ8uÁ»º—jš&Ô®nŸİıt‡·uŠ›ŒHu?d“èÅ@k Øª\Š@¥`H†#ì4ÉFâÒ.Ø‰<·Q’ø?–T@ª)•Î(å£dï"Ğÿ