{"lineage":[1],"evening":{"crows":[{"mind":{"name":"pepper","hunger":65,"memories":[{"lesson":"gentle_landing","spot":{"x":175,"y":992,"z":0}},{"lesson":"others_meal","spot":{"x":173,"y":1092,"z":0}},{"lesson":"gentle_landing","spot":{"x":78,"y":947,"z":0}}]},"body":{"position":{"x":181.86382235670192,"y":1091.2881354888993,"z":0},"faces_right":true,"elapsed":1.0000000000000002,"moves":[{"gait":"hopping","from":{"x":150,"y":1200,"z":0},"to":{"x":184,"y":1084,"z":0},"seconds":1.0670408471207409},{"gait":"standing","from":{"x":184,"y":1084,"z":0},"to":{"x":184,"y":1084,"z":0},"seconds":0.25},{"gait":"hopping","from":{"x":184,"y":1084,"z":0},"to":{"x":77,"y":1044,"z":0},"seconds":1.0138577569840943}]},"activity":{"approaching":{"spot":{"x":57,"y":1044,"z":0},"peanut":1}}},{"mind":{"name":"bramble","hunger":64,"memories":[{"lesson":"gentle_landing","spot":{"x":175,"y":992,"z":0}},{"lesson":"others_meal","spot":{"x":173,"y":1092,"z":0}},{"lesson":"gentle_landing","spot":{"x":78,"y":947,"z":0}}]},"body":{"position":{"x":346.19431840786444,"y":962.8379966137426,"z":191.8629916137611},"faces_right":false,"elapsed":0.7500000000000001,"moves":[{"gait":"flying","from":{"x":600,"y":865,"z":88},"to":{"x":-20,"y":1104,"z":0},"seconds":1.6969148798439413},{"gait":"standing","from":{"x":-20,"y":1104,"z":0},"to":{"x":-20,"y":1104,"z":0},"seconds":0.25},{"gait":"hopping","from":{"x":-20,"y":1104,"z":0},"to":{"x":37,"y":1044,"z":0},"seconds":0.7620694827584186}]},"activity":{"approaching":{"spot":{"x":57,"y":1044,"z":0},"peanut":1}}},{"mind":{"name":"soot","hunger":57,"memories":[{"lesson":"gentle_landing","spot":{"x":175,"y":992,"z":0}},{"lesson":"others_meal","spot":{"x":173,"y":1092,"z":0}},{"lesson":"gentle_landing","spot":{"x":78,"y":947,"z":0}}]},"body":{"position":{"x":-255,"y":1200,"z":0},"faces_right":true,"elapsed":0.1,"moves":[{"gait":"standing","from":{"x":-255,"y":1200,"z":0},"to":{"x":-255,"y":1200,"z":0},"seconds":0.7202901128727194}]},"activity":"resting"},{"mind":{"name":"parson","hunger":32,"memories":[{"lesson":"gentle_landing","spot":{"x":175,"y":992,"z":0}},{"lesson":"own_meal","spot":{"x":173,"y":1092,"z":0}},{"lesson":"gentle_landing","spot":{"x":78,"y":947,"z":0}}]},"body":{"position":{"x":-83.59790644847065,"y":1200,"z":77.75351200398815},"faces_right":false,"elapsed":0.35,"moves":[{"gait":"flying","from":{"x":-7,"y":1200,"z":0},"to":{"x":-404,"y":1200,"z":0},"seconds":1.2089285714285714}]},"activity":{"approaching":{"spot":{"x":-404,"y":1200,"z":0}}}},{"mind":{"name":"mote","hunger":60,"memories":[{"lesson":"gentle_landing","spot":{"x":175,"y":992,"z":0}},{"lesson":"others_meal","spot":{"x":173,"y":1092,"z":0}},{"lesson":"gentle_landing","spot":{"x":78,"y":947,"z":0}}]},"body":{"position":{"x":323,"y":1200,"z":0},"faces_right":false,"elapsed":0.44999999999999996,"moves":[{"gait":"standing","from":{"x":323,"y":1200,"z":0},"to":{"x":323,"y":1200,"z":0},"seconds":0.6272361083750658}]},"activity":"resting"}],"peanuts":{"fates":[{"eaten":"parson"},{"lying":{"x":57,"y":1044,"z":0}},"in_bag","in_bag","in_bag","in_bag","in_bag","in_bag","in_bag","in_bag","in_bag","in_bag","in_bag","in_bag","in_bag","in_bag","in_bag","in_bag","in_bag","in_bag","in_bag","in_bag","in_bag","in_bag","in_bag","in_bag","in_bag","in_bag","in_bag","in_bag"]},"visitors":[],"is_over":false,"seconds_since_hunger":0.3000000000000041,"quiet_seconds":0,"news":[],"rng":[4440821235286041250,10877689827531553937,3516465169446870065,3909777502330553531],"history":[{"event":{"what":{"landing":[]},"spot":{"x":175,"y":992,"z":0}},"crows":[{"name":"pepper","spot":{"x":-130,"y":1250,"z":95},"eye":{"x":-130,"y":1250,"z":120},"has_head_down":false},{"name":"bramble","spot":{"x":600,"y":865,"z":88},"eye":{"x":600,"y":865,"z":113},"has_head_down":false},{"name":"soot","spot":{"x":-470,"y":1215,"z":232},"eye":{"x":-470,"y":1215,"z":257},"has_head_down":false},{"name":"parson","spot":{"x":370,"y":1250,"z":95},"eye":{"x":370,"y":1250,"z":120},"has_head_down":false},{"name":"mote","spot":{"x":-380,"y":1250,"z":95},"eye":{"x":-380,"y":1250,"z":120},"has_head_down":false}]},{"event":{"what":{"meal":"parson"},"spot":{"x":173,"y":1092,"z":0}},"crows":[{"name":"pepper","spot":{"x":626,"y":1200,"z":0},"eye":{"x":626,"y":1200,"z":25},"has_head_down":false},{"name":"bramble","spot":{"x":600,"y":865,"z":88},"eye":{"x":600,"y":865,"z":113},"has_head_down":false},{"name":"soot","spot":{"x":-470,"y":1215,"z":232},"eye":{"x":-470,"y":1215,"z":257},"has_head_down":false},{"name":"parson","spot":{"x":173,"y":1092,"z":0},"eye":{"x":173,"y":1092,"z":25},"has_head_down":false},{"name":"mote","spot":{"x":-181,"y":1200,"z":0},"eye":{"x":-181,"y":1200,"z":25},"has_head_down":false}]},{"event":{"what":{"landing":[]},"spot":{"x":78,"y":947,"z":0}},"crows":[{"name":"pepper","spot":{"x":175,"y":1200,"z":50},"eye":{"x":175,"y":1200,"z":75},"has_head_down":false},{"name":"bramble","spot":{"x":600,"y":865,"z":88},"eye":{"x":600,"y":865,"z":113},"has_head_down":false},{"name":"soot","spot":{"x":-255,"y":1200,"z":0},"eye":{"x":-255,"y":1200,"z":25},"has_head_down":false},{"name":"parson","spot":{"x":-7,"y":1200,"z":0},"eye":{"x":-7,"y":1200,"z":25},"has_head_down":false},{"name":"mote","spot":{"x":323,"y":1200,"z":0},"eye":{"x":323,"y":1200,"z":25},"has_head_down":false}]}]},"notebook":{"entries":[{"name":"pepper","gap":289,"shares":[68,69,70],"notes":[{"peanut":1,"text":"Saw one land at a polite distance."},{"peanut":1,"text":"Lost the race to Parson."},{"peanut":1,"text":"Watched Parson eat in peace."},{"peanut":2,"text":"Saw one land at a polite distance."}]},{"name":"bramble","gap":353,"shares":[61,63,63],"notes":[{"peanut":1,"text":"Saw one land at a polite distance."},{"peanut":1,"text":"Watched Parson eat in peace."},{"peanut":2,"text":"Saw one land at a polite distance."}]},{"name":"soot","gap":381,"shares":[59,61,61],"notes":[{"peanut":1,"text":"Saw one land at a polite distance."},{"peanut":1,"text":"Watched Parson eat in peace."},{"peanut":2,"text":"Saw one land at a polite distance."}]},{"name":"parson","gap":446,"shares":[62,63,64],"notes":[{"peanut":1,"text":"Saw one land at a polite distance."},{"peanut":1,"text":"Ate a peanut 10.9 m from the railing."},{"peanut":2,"text":"Saw one land at a polite distance."}]},{"name":"mote","gap":509,"shares":[52,54,54],"notes":[{"peanut":1,"text":"Saw one land at a polite distance."},{"peanut":1,"text":"Watched Parson eat in peace."},{"peanut":2,"text":"Saw one land at a polite distance."}]}]}}