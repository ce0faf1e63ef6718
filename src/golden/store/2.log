£Т¶сd’≥:9Л.~'*ТB кr5кLяdё?u2SF±)шЅ`уZ°8T@aЬ_ў$ЖiNфоиЂБќш“1;x—V§7