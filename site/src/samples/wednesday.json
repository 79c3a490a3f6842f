{"lineage":[1],"evening":{"day":"wednesday","daylight":155.70833333333042,"crows":[{"mind":{"name":"pepper","hunger":72,"memories":[{"lesson":"gentle_landing","spot":{"x":303,"y":920,"z":0},"day":"monday"},{"lesson":"others_meal","spot":{"x":245,"y":1010,"z":0},"day":"monday"},{"lesson":"gentle_landing","spot":{"x":420,"y":708,"z":0},"day":"monday"},{"lesson":"others_snatch","spot":{"x":460,"y":779,"z":0},"day":"monday"},{"lesson":"gentle_landing","spot":{"x":288,"y":837,"z":0},"day":"tuesday"},{"lesson":"own_meal","spot":{"x":316,"y":913,"z":0},"day":"tuesday"},{"lesson":"gentle_landing","spot":{"x":408,"y":741,"z":0},"day":"tuesday"},{"lesson":"gentle_landing","spot":{"x":423,"y":764,"z":0},"day":"wednesday"},{"lesson":"others_snatch","spot":{"x":303,"y":835,"z":0},"day":"wednesday"}],"day":"wednesday"},"body":{"position":{"x":743,"y":1133,"z":0},"faces_right":false,"elapsed":0.640871212121214,"moves":[{"gait":"standing","from":{"x":743,"y":1133,"z":0},"to":{"x":743,"y":1133,"z":0},"seconds":0.7895697289697078}]},"activity":"resting","idle_seconds":6.228143939393979,"peeks":1},{"mind":{"name":"bramble","hunger":41,"memories":[{"lesson":"gentle_landing","spot":{"x":303,"y":920,"z":0},"day":"monday"},{"lesson":"others_meal","spot":{"x":245,"y":1010,"z":0},"day":"monday"},{"lesson":"others_snatch","spot":{"x":460,"y":779,"z":0},"day":"monday"},{"lesson":"gentle_landing","spot":{"x":288,"y":837,"z":0},"day":"tuesday"},{"lesson":"others_meal","spot":{"x":316,"y":913,"z":0},"day":"tuesday"},{"lesson":"gentle_landing","spot":{"x":408,"y":741,"z":0},"day":"tuesday"},{"lesson":"own_meal","spot":{"x":428,"y":824,"z":0},"day":"tuesday"},{"lesson":"gentle_landing","spot":{"x":423,"y":764,"z":0},"day":"wednesday"},{"lesson":"own_meal","spot":{"x":499,"y":826,"z":0},"day":"wednesday"},{"lesson":"gentle_landing","spot":{"x":305,"y":752,"z":0},"day":"wednesday"},{"lesson":"others_snatch","spot":{"x":303,"y":835,"z":0},"day":"wednesday"}],"day":"wednesday"},"body":{"position":{"x":265,"y":1200,"z":0},"faces_right":true,"elapsed":0.5410984848484868,"moves":[{"gait":"standing","from":{"x":265,"y":1200,"z":0},"to":{"x":265,"y":1200,"z":0},"seconds":1.3760062092232912}]},"activity":"resting","idle_seconds":11.26666666666672,"peeks":0},{"mind":{"name":"soot","hunger":71,"memories":[{"lesson":"gentle_landing","spot":{"x":303,"y":920,"z":0},"day":"monday"},{"lesson":"others_meal","spot":{"x":245,"y":1010,"z":0},"day":"monday"},{"lesson":"gentle_landing","spot":{"x":420,"y":708,"z":0},"day":"monday"},{"lesson":"gentle_landing","spot":{"x":288,"y":837,"z":0},"day":"tuesday"},{"lesson":"others_meal","spot":{"x":316,"y":913,"z":0},"day":"tuesday"},{"lesson":"gentle_landing","spot":{"x":423,"y":764,"z":0},"day":"wednesday"},{"lesson":"gentle_landing","spot":{"x":305,"y":752,"z":0},"day":"wednesday"},{"lesson":"others_snatch","spot":{"x":303,"y":835,"z":0},"day":"wednesday"}],"day":"wednesday"},"body":{"position":{"x":-169,"y":1200,"z":0},"faces_right":true,"elapsed":0.4413257575757589,"moves":[{"gait":"standing","from":{"x":-169,"y":1200,"z":0},"to":{"x":-169,"y":1200,"z":0},"seconds":1.3060584376176336}]},"activity":"resting","idle_seconds":11.26666666666672,"peeks":0},{"mind":{"name":"parson","hunger":67,"memories":[{"lesson":"gentle_landing","spot":{"x":303,"y":920,"z":0},"day":"monday"},{"lesson":"others_meal","spot":{"x":245,"y":1010,"z":0},"day":"monday"},{"lesson":"gentle_landing","spot":{"x":288,"y":837,"z":0},"day":"tuesday"},{"lesson":"others_meal","spot":{"x":316,"y":913,"z":0},"day":"tuesday"},{"lesson":"gentle_landing","spot":{"x":305,"y":752,"z":0},"day":"wednesday"},{"lesson":"own_snatch","spot":{"x":303,"y":835,"z":0},"day":"wednesday"}],"day":"wednesday"},"body":{"position":{"x":270,"y":1160,"z":0},"faces_right":true,"elapsed":0.15,"moves":[{"gait":"standing","from":{"x":270,"y":1160,"z":0},"to":{"x":270,"y":1160,"z":0},"seconds":1.2928009398707876}]},"activity":"resting","idle_seconds":11.26666666666672,"peeks":0},{"mind":{"name":"mote","hunger":71,"memories":[{"lesson":"gentle_landing","spot":{"x":303,"y":920,"z":0},"day":"monday"},{"lesson":"own_meal","spot":{"x":245,"y":1010,"z":0},"day":"monday"},{"lesson":"gentle_landing","spot":{"x":420,"y":708,"z":0},"day":"monday"},{"lesson":"own_snatch","spot":{"x":460,"y":779,"z":0},"day":"monday"},{"lesson":"gentle_landing","spot":{"x":288,"y":837,"z":0},"day":"tuesday"},{"lesson":"others_meal","spot":{"x":316,"y":913,"z":0},"day":"tuesday"},{"lesson":"gentle_landing","spot":{"x":408,"y":741,"z":0},"day":"tuesday"},{"lesson":"gentle_landing","spot":{"x":423,"y":764,"z":0},"day":"wednesday"},{"lesson":"gentle_landing","spot":{"x":305,"y":752,"z":0},"day":"wednesday"},{"lesson":"others_snatch","spot":{"x":303,"y":835,"z":0},"day":"wednesday"}],"day":"wednesday"},"body":{"position":{"x":-19,"y":1093,"z":0},"faces_right":true,"elapsed":0.491212121212123,"moves":[{"gait":"standing","from":{"x":-19,"y":1093,"z":0},"to":{"x":-19,"y":1093,"z":0},"seconds":1.3126278010183836}]},"activity":"resting","idle_seconds":11.26666666666672,"peeks":0}],"peanuts":{"fates":[{"eaten":"bramble"},{"hidden":["parson",{"x":270,"y":1160,"z":0}]},"in_air","in_bag","in_bag","in_bag","in_bag","in_bag","in_bag","in_bag","in_bag","in_bag","in_bag","in_bag","in_bag","in_bag","in_bag","in_bag","in_bag","in_bag","in_bag","in_bag","in_bag","in_bag","in_bag","in_bag","in_bag","in_bag","in_bag","in_bag"]},"flight":{"id":2,"toss":{"path":[{"x":150,"y":-110,"z":45},{"x":147.60165360943282,"y":-104.32861618230581,"z":48.160678790526276},{"x":145.20330721886563,"y":-98.65723236461162,"z":51.25330202549699},{"x":142.80496082829845,"y":-92.98584854691742,"z":54.277869704912156},{"x":140.40661443773126,"y":-87.31446472922323,"z":57.23438182877177},{"x":138.00826804716408,"y":-81.64308091152904,"z":60.12283839707582},{"x":135.6099216565969,"y":-75.97169709383485,"z":62.943239409824315},{"x":133.2115752660297,"y":-70.30031327614066,"z":65.69558486701726},{"x":130.81322887546253,"y":-64.62892945844646,"z":68.37987476865464},{"x":128.41488248489534,"y":-58.95754564075228,"z":70.99610911473648},{"x":126.01653609432815,"y":-53.286161823058094,"z":73.54428790526276},{"x":123.61818970376095,"y":-47.61477800536391,"z":76.02441114023348},{"x":121.21984331319375,"y":-41.943394187669725,"z":78.43647881964866},{"x":118.82149692262655,"y":-36.27201036997554,"z":80.78049094350827},{"x":116.42315053205935,"y":-30.60062655228135,"z":83.05644751181232},{"x":114.02480414149215,"y":-24.929242734587163,"z":85.26434852456083},{"x":111.62645775092496,"y":-19.257858916892975,"z":87.40419398175378},{"x":109.22811136035776,"y":-13.586475099198786,"z":89.47598388339117},{"x":106.82976496979056,"y":-7.915091281504599,"z":91.47971822947301},{"x":104.43141857922336,"y":-2.243707463810411,"z":93.41539701999929},{"x":102.03307218865616,"y":3.4276763538837765,"z":95.28302025497001},{"x":99.63472579808897,"y":9.099060171577964,"z":97.08258793438517},{"x":97.23637940752177,"y":14.770443989272152,"z":98.81410005824479},{"x":94.83803301695457,"y":20.44182780696634,"z":100.47755662654885},{"x":92.43968662638737,"y":26.11321162466053,"z":102.07295763929734},{"x":90.04134023582017,"y":31.784595442354718,"z":103.6003030964903},{"x":87.64299384525297,"y":37.455979260048906,"z":105.05959299812768},{"x":85.24464745468578,"y":43.12736307774309,"z":106.45082734420951},{"x":82.84630106411858,"y":48.798746895437276,"z":107.7740061347358},{"x":80.44795467355138,"y":54.47013071313146,"z":109.02912936970652},{"x":78.04960828298418,"y":60.141514530825646,"z":110.21619704912169},{"x":75.65126189241698,"y":65.81289834851984,"z":111.3352091729813},{"x":73.25291550184978,"y":71.48428216621403,"z":112.38616574128535},{"x":70.85456911128259,"y":77.15566598390822,"z":113.36906675403385},{"x":68.45622272071539,"y":82.82704980160241,"z":114.28391221122679},{"x":66.05787633014819,"y":88.4984336192966,"z":115.13070211286418},{"x":63.659529939581,"y":94.1698174369908,"z":115.90943645894602},{"x":61.26118354901381,"y":99.84120125468499,"z":116.62011524947229},{"x":58.86283715844662,"y":105.51258507237918,"z":117.26273848444302},{"x":56.464490767879425,"y":111.18396889007337,"z":117.83730616385819},{"x":54.066144377312234,"y":116.85535270776757,"z":118.3438182877178},{"x":51.66779798674504,"y":122.52673652546176,"z":118.78227485602186},{"x":49.26945159617785,"y":128.19812034315595,"z":119.15267586877036},{"x":46.87110520561066,"y":133.86950416085014,"z":119.4550213259633},{"x":44.47275881504347,"y":139.54088797854433,"z":119.68931122760068},{"x":42.07441242447628,"y":145.21227179623853,"z":119.85554557368252},{"x":39.67606603390909,"y":150.88365561393272,"z":119.9537243642088},{"x":37.2777196433419,"y":156.5550394316269,"z":119.98384759917951},{"x":34.879373252774705,"y":162.2264232493211,"z":119.94591527859468},{"x":32.481026862207514,"y":167.8978070670153,"z":119.8399274024543},{"x":30.08268047164032,"y":173.56919088470949,"z":119.66588397075834},{"x":27.684334081073125,"y":179.24057470240368,"z":119.42378498350685},{"x":25.28598769050593,"y":184.91195852009787,"z":119.1136304406998},{"x":22.887641299938736,"y":190.58334233779206,"z":118.73542034233718},{"x":20.48929490937154,"y":196.25472615548625,"z":118.28915468841902},{"x":18.090948518804346,"y":201.92610997318044,"z":117.7748334789453},{"x":15.692602128237153,"y":207.59749379087464,"z":117.19245671391602},{"x":13.29425573766996,"y":213.26887760856883,"z":116.54202439333119},{"x":10.895909347102767,"y":218.94026142626302,"z":115.8235365171908},{"x":8.497562956535575,"y":224.6116452439572,"z":115.03699308549486},{"x":6.099216565968382,"y":230.2830290616514,"z":114.18239409824335},{"x":3.7008701754011883,"y":235.9544128793456,"z":113.2597395554363},{"x":1.302523784833995,"y":241.6257966970398,"z":112.26902945707369},{"x":-1.0958226057331983,"y":247.29718051473398,"z":111.21026380315551},{"x":-3.4941689963003917,"y":252.96856433242817,"z":110.0834425936818},{"x":-5.892515386867585,"y":258.63994815012234,"z":108.88856582865252},{"x":-8.290861777434777,"y":264.3113319678165,"z":107.62563350806768},{"x":-10.68920816800197,"y":269.98271578551066,"z":106.2946456319273},{"x":-13.087554558569163,"y":275.6540996032048,"z":104.89560220023135},{"x":-15.485900949136356,"y":281.325483420899,"z":103.42850321297985},{"x":-17.88424733970355,"y":286.99686723859315,"z":101.8933486701728},{"x":-20.282593730270744,"y":292.6682510562873,"z":100.29013857181019},{"x":-22.68094012083794,"y":298.3396348739815,"z":98.61887291789202},{"x":-25.079286511405133,"y":304.01101869167564,"z":96.87955170841829},{"x":-27.477632901972328,"y":309.6824025093698,"z":95.07217494338902},{"x":-29.875979292539522,"y":315.353786327064,"z":93.19674262280418},{"x":-32.27432568310672,"y":321.02517014475814,"z":91.25325474666379},{"x":-34.67267207367391,"y":326.6965539624523,"z":89.24171131496784},{"x":-37.0710184642411,"y":332.36793778014646,"z":87.16211232771634},{"x":-39.46936485480829,"y":338.0393215978406,"z":85.01445778490928},{"x":-41.86771124537548,"y":343.7107054155348,"z":82.79874768654668},{"x":-44.26605763594267,"y":349.38208923322895,"z":80.51498203262851},{"x":-46.664404026509864,"y":355.0534730509231,"z":78.16316082315478},{"x":-49.062750417077055,"y":360.7248568686173,"z":75.74328405812551},{"x":-51.461096807644246,"y":366.39624068631144,"z":73.25535173754068},{"x":-53.85944319821144,"y":372.0676245040056,"z":70.69936386140029},{"x":-56.25778958877863,"y":377.73900832169977,"z":68.07532042970435},{"x":-58.65613597934582,"y":383.41039213939393,"z":65.38322144245285},{"x":-61.05448236991301,"y":389.0817759570881,"z":62.62306689964579},{"x":-63.4528287604802,"y":394.75315977478226,"z":59.79485680128318},{"x":-65.8511751510474,"y":400.4245435924764,"z":56.89859114736502},{"x":-68.2495215416146,"y":406.0959274101706,"z":53.934269937891294},{"x":-70.6478679321818,"y":411.76731122786475,"z":50.90189317286202},{"x":-73.046214322749,"y":417.4386950455589,"z":47.80146085227719},{"x":-75.44456071331619,"y":423.1100788632531,"z":44.6329729761368},{"x":-77.84290710388339,"y":428.78146268094724,"z":41.396429544440856},{"x":-80.24125349445059,"y":434.4528464986414,"z":38.09183055718936},{"x":-82.63959988501779,"y":440.12423031633557,"z":34.719176014382306},{"x":-85.03794627558499,"y":445.79561413402973,"z":31.278465916019698},{"x":-87.43629266615218,"y":451.4669979517239,"z":27.769700262101537},{"x":-89.83463905671938,"y":457.13838176941806,"z":24.19287905262782},{"x":-92.23298544728658,"y":462.8097655871122,"z":20.548002287598546},{"x":-94.63133183785378,"y":468.4811494048064,"z":16.83506996701372},{"x":-97.02967822842098,"y":474.15253322250055,"z":13.054082090873337},{"x":-99.42802461898818,"y":479.8239170401947,"z":9.205038659177397},{"x":-101.82637100955537,"y":485.4953008578889,"z":5.287939671925903},{"x":-104.22471740012257,"y":491.16668467558304,"z":1.302785129118854},{"x":-106.62306379068977,"y":496.8380684932772,"z":0},{"x":-106.96735575606733,"y":497.7611771184591,"z":1.5191226151555672},{"x":-107.3116477214449,"y":498.684285743641,"z":2.970189674755579},{"x":-107.65593968682246,"y":499.6073943688229,"z":4.353201178800035},{"x":-108.00023165220003,"y":500.5305029940048,"z":5.668157127288935},{"x":-108.3445236175776,"y":501.4536116191867,"z":6.9150575202222795},{"x":-108.68881558295516,"y":502.3767202443686,"z":8.093902357600069},{"x":-109.03310754833272,"y":503.2998288695505,"z":9.204691639422302},{"x":-109.37739951371029,"y":504.2229374947324,"z":10.24742536568898},{"x":-109.72169147908785,"y":505.1460461199143,"z":11.222103536400102},{"x":-110.06598344446542,"y":506.06915474509617,"z":12.128726151555668},{"x":-110.41027540984298,"y":506.99226337027807,"z":12.96729321115568},{"x":-110.75456737522055,"y":507.91537199545996,"z":13.737804715200134},{"x":-111.09885934059811,"y":508.83848062064186,"z":14.440260663689035},{"x":-111.44315130597568,"y":509.76158924582376,"z":15.074661056622379},{"x":-111.78744327135324,"y":510.68469787100565,"z":15.641005894000168},{"x":-112.1317352367308,"y":511.60780649618755,"z":16.1392951758224},{"x":-112.47602720210837,"y":512.5309151213695,"z":16.56952890208908},{"x":-112.82031916748593,"y":513.4540237465515,"z":16.9317070728002},{"x":-113.1646111328635,"y":514.3771323717334,"z":17.225829687955766},{"x":-113.50890309824106,"y":515.3002409969154,"z":17.45189674755578},{"x":-113.85319506361863,"y":516.2233496220973,"z":17.609908251600235},{"x":-114.19748702899619,"y":517.1464582472793,"z":17.699864200089134},{"x":-114.54177899437376,"y":518.0695668724612,"z":17.721764593022478},{"x":-114.88607095975132,"y":518.9926754976432,"z":17.675609430400268},{"x":-115.23036292512889,"y":519.9157841228251,"z":17.561398712222502},{"x":-115.57465489050645,"y":520.8388927480071,"z":17.37913243848918},{"x":-115.91894685588402,"y":521.762001373189,"z":17.1288106092003},{"x":-116.26323882126158,"y":522.685109998371,"z":16.81043322435587},{"x":-116.60753078663915,"y":523.608218623553,"z":16.42400028395588},{"x":-116.95182275201671,"y":524.5313272487349,"z":15.969511788000336},{"x":-117.29611471739427,"y":525.4544358739169,"z":15.446967736489237},{"x":-117.64040668277184,"y":526.3775444990988,"z":14.856368129422581},{"x":-117.9846986481494,"y":527.3006531242808,"z":14.19771296680037},{"x":-118.32899061352697,"y":528.2237617494627,"z":13.471002248622604},{"x":-118.67328257890453,"y":529.1468703746447,"z":12.676235974889282},{"x":-119.0175745442821,"y":530.0699789998266,"z":11.813414145600404},{"x":-119.36186650965966,"y":530.9930876250086,"z":10.882536760755972},{"x":-119.70615847503723,"y":531.9161962501905,"z":9.883603820355983},{"x":-120.05045044041479,"y":532.8393048753725,"z":8.81661532440044},{"x":-120.39474240579236,"y":533.7624135005544,"z":7.6815712728893395},{"x":-120.73903437116992,"y":534.6855221257364,"z":6.478471665822684},{"x":-121.08332633654749,"y":535.6086307509183,"z":5.207316503200473},{"x":-121.42761830192505,"y":536.5317393761003,"z":3.8681057850227063},{"x":-121.77191026730262,"y":537.4548480012822,"z":2.4608395112893837},{"x":-122.11620223268018,"y":538.3779566264642,"z":0.9855176820005056},{"x":-122.46049419805775,"y":539.3010652516462,"z":0},{"x":-122.46570711228885,"y":539.8921767152436,"z":0.5653861840186628},{"x":-122.47092002651996,"y":540.4832881788411,"z":1.0627168124817699},{"x":-122.47613294075107,"y":541.0743996424386,"z":1.4919918853893215},{"x":-122.48134585498218,"y":541.6655111060361,"z":1.8532114027413176},{"x":-122.48655876921329,"y":542.2566225696336,"z":2.146375364537758},{"x":-122.4917716834444,"y":542.8477340332311,"z":2.371483770778643},{"x":-122.4969845976755,"y":543.4388454968285,"z":2.5285366214639726},{"x":-122.50219751190662,"y":544.029956960426,"z":2.6175339165937466},{"x":-122.50741042613772,"y":544.6210684240235,"z":2.638475656167965},{"x":-122.51262334036883,"y":545.212179887621,"z":2.591361840186628},{"x":-122.51783625459994,"y":545.8032913512185,"z":2.476192468649735},{"x":-122.52304916883105,"y":546.394402814816,"z":2.292967541557287},{"x":-122.52826208306216,"y":546.9855142784135,"z":2.0416870589092833},{"x":-122.53347499729327,"y":547.576625742011,"z":1.7223510207057238},{"x":-122.53868791152438,"y":548.1677372056084,"z":1.3349594269466087},{"x":-122.54390082575549,"y":548.7588486692059,"z":0.8795122776319381},{"x":-122.5491137399866,"y":549.3499601328034,"z":0.35600957276171175},{"x":-122.5543266542177,"y":549.9410715964009,"z":0},{"x":-122.39247875337463,"y":550.2480622386687,"z":0},{"x":-122.23419335768435,"y":550.548295575224,"z":0},{"x":-122.07947046714683,"y":550.8417716060667,"z":0},{"x":-121.9283100817621,"y":551.1284903311968,"z":0},{"x":-121.78071220153016,"y":551.4084517506143,"z":0},{"x":-121.63667682645101,"y":551.6816558643193,"z":0},{"x":-121.49620395652462,"y":551.9481026723116,"z":0},{"x":-121.35929359175103,"y":552.2077921745914,"z":0},{"x":-121.22594573213021,"y":552.4607243711587,"z":0},{"x":-121.09616037766219,"y":552.7068992620133,"z":0},{"x":-120.96993752834693,"y":552.9463168471553,"z":0},{"x":-120.84727718418446,"y":553.1789771265849,"z":0},{"x":-120.72817934517478,"y":553.4048801003019,"z":0},{"x":-120.61264401131788,"y":553.6240257683062,"z":0},{"x":-120.50067118261376,"y":553.836414130598,"z":0},{"x":-120.39226085906242,"y":554.0420451871772,"z":0},{"x":-120.28741304066386,"y":554.2409189380438,"z":0},{"x":-120.1861277274181,"y":554.4330353831979,"z":0},{"x":-120.0884049193251,"y":554.6183945226394,"z":0},{"x":-119.99424461638489,"y":554.7969963563683,"z":0},{"x":-119.90364681859747,"y":554.9688408843846,"z":0},{"x":-119.81661152596283,"y":555.1339281066884,"z":0},{"x":-119.73313873848096,"y":555.2922580232795,"z":0},{"x":-119.65322845615188,"y":555.4438306341581,"z":0},{"x":-119.57688067897558,"y":555.5886459393241,"z":0},{"x":-119.50409540695208,"y":555.7267039387776,"z":0},{"x":-119.43487264008134,"y":555.8580046325185,"z":0},{"x":-119.36921237836339,"y":555.9825480205468,"z":0},{"x":-119.30711462179822,"y":556.1003341028626,"z":0},{"x":-119.24857937038584,"y":556.2113628794657,"z":0},{"x":-119.19360662412623,"y":556.3156343503563,"z":0},{"x":-119.14219638301941,"y":556.4131485155343,"z":0},{"x":-119.09434864706537,"y":556.5039053749997,"z":0},{"x":-119.05006341626412,"y":556.5879049287526,"z":0},{"x":-119.00934069061564,"y":556.6651471767929,"z":0},{"x":-118.97218047011995,"y":556.7356321191206,"z":0},{"x":-118.93858275477704,"y":556.7993597557357,"z":0},{"x":-118.90854754458692,"y":556.8563300866383,"z":0},{"x":-118.88207483954957,"y":556.9065431118283,"z":0},{"x":-118.85916463966501,"y":556.9499988313057,"z":0},{"x":-118.83981694493323,"y":556.9866972450706,"z":0},{"x":-118.82403175535424,"y":557.0166383531229,"z":0},{"x":-118.81180907092802,"y":557.0398221554625,"z":0},{"x":-118.80314889165459,"y":557.0562486520896,"z":0},{"x":-118.79805121753394,"y":557.0659178430042,"z":0}],"bounces":[{"seconds":0.8916666666666667,"spot":{"x":-107,"y":497,"z":0}},{"seconds":1.275,"spot":{"x":-122,"y":539,"z":0}},{"seconds":1.425,"spot":{"x":-123,"y":550,"z":0}}]},"seconds":0.29166666666666674,"bounces_made":0},"visitors":[],"is_over":false,"has_gone_indoors":false,"earlier":[{"tally":{"in_bag":28,"eaten":1,"hidden":1,"lying":0},"visitors":[]},{"tally":{"in_bag":28,"eaten":2,"hidden":0,"lying":0},"visitors":[]}],"seconds_since_hunger":0.29166666666677904,"quiet_seconds":0,"spare_seconds":0.008333333333333246,"news":[],"rng":[9052155148960241221,1756166066127793565,2316201326038362819,3929709701424467324],"history":[{"event":{"what":{"landing":[]},"spot":{"x":303,"y":920,"z":0}},"crows":[{"name":"pepper","spot":{"x":-130,"y":1250,"z":95},"eye":{"x":-130,"y":1250,"z":120},"has_head_down":false},{"name":"bramble","spot":{"x":600,"y":865,"z":88},"eye":{"x":600,"y":865,"z":113},"has_head_down":false},{"name":"soot","spot":{"x":-470,"y":1215,"z":232},"eye":{"x":-470,"y":1215,"z":257},"has_head_down":false},{"name":"parson","spot":{"x":370,"y":1250,"z":95},"eye":{"x":370,"y":1250,"z":120},"has_head_down":false},{"name":"mote","spot":{"x":-380,"y":1250,"z":95},"eye":{"x":-380,"y":1250,"z":120},"has_head_down":false}],"day":"monday"},{"event":{"what":{"meal":"mote"},"spot":{"x":245,"y":1010,"z":0}},"crows":[{"name":"pepper","spot":{"x":-130,"y":1250,"z":95},"eye":{"x":-130,"y":1250,"z":120},"has_head_down":false},{"name":"bramble","spot":{"x":431,"y":1200,"z":0},"eye":{"x":431,"y":1200,"z":25},"has_head_down":false},{"name":"soot","spot":{"x":-470,"y":1215,"z":232},"eye":{"x":-470,"y":1215,"z":257},"has_head_down":false},{"name":"parson","spot":{"x":820,"y":1200,"z":0},"eye":{"x":820,"y":1200,"z":25},"has_head_down":false},{"name":"mote","spot":{"x":245,"y":1010,"z":0},"eye":{"x":245,"y":1010,"z":25},"has_head_down":false}],"day":"monday"},{"event":{"what":{"landing":[]},"spot":{"x":420,"y":708,"z":0}},"crows":[{"name":"pepper","spot":{"x":-130,"y":1250,"z":95},"eye":{"x":-130,"y":1250,"z":120},"has_head_down":false},{"name":"bramble","spot":{"x":431,"y":1200,"z":0},"eye":{"x":431,"y":1200,"z":25},"has_head_down":false},{"name":"soot","spot":{"x":11,"y":1200,"z":0},"eye":{"x":11,"y":1200,"z":25},"has_head_down":false},{"name":"parson","spot":{"x":820,"y":1200,"z":0},"eye":{"x":820,"y":1200,"z":25},"has_head_down":false},{"name":"mote","spot":{"x":63,"y":1209,"z":115},"eye":{"x":63,"y":1209,"z":140},"has_head_down":false}],"day":"monday"},{"event":{"what":{"snatch":"mote"},"spot":{"x":460,"y":779,"z":0}},"crows":[{"name":"pepper","spot":{"x":-189,"y":1200,"z":4},"eye":{"x":-189,"y":1200,"z":29},"has_head_down":false},{"name":"bramble","spot":{"x":579,"y":803,"z":0},"eye":{"x":579,"y":803,"z":25},"has_head_down":false},{"name":"soot","spot":{"x":11,"y":1200,"z":0},"eye":{"x":11,"y":1200,"z":25},"has_head_down":false},{"name":"parson","spot":{"x":305,"y":1200,"z":0},"eye":{"x":305,"y":1200,"z":25},"has_head_down":false},{"name":"mote","spot":{"x":440,"y":779,"z":0},"eye":{"x":440,"y":779,"z":25},"has_head_down":false}],"day":"monday"},{"event":{"what":{"landing":[]},"spot":{"x":288,"y":837,"z":0}},"crows":[{"name":"pepper","spot":{"x":-130,"y":1250,"z":95},"eye":{"x":-130,"y":1250,"z":120},"has_head_down":false},{"name":"bramble","spot":{"x":600,"y":865,"z":88},"eye":{"x":600,"y":865,"z":113},"has_head_down":false},{"name":"soot","spot":{"x":-470,"y":1215,"z":232},"eye":{"x":-470,"y":1215,"z":257},"has_head_down":false},{"name":"parson","spot":{"x":370,"y":1250,"z":95},"eye":{"x":370,"y":1250,"z":120},"has_head_down":false},{"name":"mote","spot":{"x":-380,"y":1250,"z":95},"eye":{"x":-380,"y":1250,"z":120},"has_head_down":false}],"day":"tuesday"},{"event":{"what":{"meal":"pepper"},"spot":{"x":316,"y":913,"z":0}},"crows":[{"name":"pepper","spot":{"x":316,"y":913,"z":0},"eye":{"x":316,"y":913,"z":25},"has_head_down":false},{"name":"bramble","spot":{"x":-139,"y":1200,"z":0},"eye":{"x":-139,"y":1200,"z":25},"has_head_down":false},{"name":"soot","spot":{"x":-470,"y":1215,"z":232},"eye":{"x":-470,"y":1215,"z":257},"has_head_down":false},{"name":"parson","spot":{"x":539,"y":1200,"z":0},"eye":{"x":539,"y":1200,"z":25},"has_head_down":false},{"name":"mote","spot":{"x":-380,"y":1250,"z":95},"eye":{"x":-380,"y":1250,"z":120},"has_head_down":false}],"day":"tuesday"},{"event":{"what":{"landing":[]},"spot":{"x":408,"y":741,"z":0}},"crows":[{"name":"pepper","spot":{"x":80,"y":1200,"z":0},"eye":{"x":80,"y":1200,"z":25},"has_head_down":false},{"name":"bramble","spot":{"x":600,"y":865,"z":88},"eye":{"x":600,"y":865,"z":113},"has_head_down":false},{"name":"soot","spot":{"x":493,"y":1200,"z":0},"eye":{"x":493,"y":1200,"z":25},"has_head_down":false},{"name":"parson","spot":{"x":337,"y":1200,"z":0},"eye":{"x":337,"y":1200,"z":25},"has_head_down":false},{"name":"mote","spot":{"x":-380,"y":1250,"z":95},"eye":{"x":-380,"y":1250,"z":120},"has_head_down":false}],"day":"tuesday"},{"event":{"what":{"meal":"bramble"},"spot":{"x":428,"y":824,"z":0}},"crows":[{"name":"pepper","spot":{"x":-85,"y":1200,"z":0},"eye":{"x":-85,"y":1200,"z":25},"has_head_down":false},{"name":"bramble","spot":{"x":428,"y":824,"z":0},"eye":{"x":428,"y":824,"z":25},"has_head_down":false},{"name":"soot","spot":{"x":493,"y":1200,"z":0},"eye":{"x":493,"y":1200,"z":25},"has_head_down":false},{"name":"parson","spot":{"x":657,"y":1138,"z":93},"eye":{"x":657,"y":1138,"z":118},"has_head_down":false},{"name":"mote","spot":{"x":110,"y":1016,"z":0},"eye":{"x":110,"y":1016,"z":25},"has_head_down":false}],"day":"tuesday"},{"event":{"what":{"landing":[]},"spot":{"x":423,"y":764,"z":0}},"crows":[{"name":"pepper","spot":{"x":-130,"y":1250,"z":95},"eye":{"x":-130,"y":1250,"z":120},"has_head_down":false},{"name":"bramble","spot":{"x":600,"y":865,"z":88},"eye":{"x":600,"y":865,"z":113},"has_head_down":false},{"name":"soot","spot":{"x":-470,"y":1215,"z":232},"eye":{"x":-470,"y":1215,"z":257},"has_head_down":false},{"name":"parson","spot":{"x":370,"y":1250,"z":95},"eye":{"x":370,"y":1250,"z":120},"has_head_down":false},{"name":"mote","spot":{"x":-380,"y":1250,"z":95},"eye":{"x":-380,"y":1250,"z":120},"has_head_down":false}],"day":"wednesday"},{"event":{"what":{"meal":"bramble"},"spot":{"x":499,"y":826,"z":0}},"crows":[{"name":"pepper","spot":{"x":282,"y":1200,"z":0},"eye":{"x":282,"y":1200,"z":25},"has_head_down":false},{"name":"bramble","spot":{"x":499,"y":826,"z":0},"eye":{"x":499,"y":826,"z":25},"has_head_down":false},{"name":"soot","spot":{"x":-470,"y":1215,"z":232},"eye":{"x":-470,"y":1215,"z":257},"has_head_down":false},{"name":"parson","spot":{"x":-108,"y":1200,"z":61},"eye":{"x":-108,"y":1200,"z":86},"has_head_down":false},{"name":"mote","spot":{"x":112,"y":1200,"z":0},"eye":{"x":112,"y":1200,"z":25},"has_head_down":false}],"day":"wednesday"},{"event":{"what":{"landing":[]},"spot":{"x":305,"y":752,"z":0}},"crows":[{"name":"pepper","spot":{"x":743,"y":1133,"z":0},"eye":{"x":743,"y":1133,"z":25},"has_head_down":false},{"name":"bramble","spot":{"x":265,"y":1200,"z":0},"eye":{"x":265,"y":1200,"z":25},"has_head_down":false},{"name":"soot","spot":{"x":431,"y":1200,"z":0},"eye":{"x":431,"y":1200,"z":25},"has_head_down":false},{"name":"parson","spot":{"x":-139,"y":1200,"z":0},"eye":{"x":-139,"y":1200,"z":25},"has_head_down":false},{"name":"mote","spot":{"x":112,"y":1200,"z":0},"eye":{"x":112,"y":1200,"z":25},"has_head_down":false}],"day":"wednesday"},{"event":{"what":{"snatch":"parson"},"spot":{"x":303,"y":835,"z":0}},"crows":[{"name":"pepper","spot":{"x":743,"y":1133,"z":0},"eye":{"x":743,"y":1133,"z":25},"has_head_down":false},{"name":"bramble","spot":{"x":265,"y":1200,"z":0},"eye":{"x":265,"y":1200,"z":25},"has_head_down":false},{"name":"soot","spot":{"x":431,"y":1200,"z":0},"eye":{"x":431,"y":1200,"z":25},"has_head_down":false},{"name":"parson","spot":{"x":283,"y":835,"z":0},"eye":{"x":283,"y":835,"z":25},"has_head_down":false},{"name":"mote","spot":{"x":369,"y":883,"z":88},"eye":{"x":369,"y":883,"z":113},"has_head_down":false}],"day":"wednesday"}]},"notebook":{"entries":[{"name":"pepper","gap":299,"shares":[71,72,72],"notes":[{"peanut":0,"text":"Overnight: courage 73% → 71% (3.0 m to go), hunger 43% → 42%."},{"peanut":1,"text":"Saw one land at a polite distance."},{"peanut":1,"text":"Couldn’t see Bramble’s meal."},{"peanut":2,"text":"Couldn’t see where that one landed."},{"peanut":2,"text":"Watched Parson snatch one."}],"earlier":[{"shares":[68,70,71],"notes":[{"peanut":1,"text":"Saw one land at a polite distance."},{"peanut":1,"text":"Watched Mote eat in peace."},{"peanut":2,"text":"Saw one land at a polite distance."},{"peanut":2,"text":"Watched Mote snatch one."}]},{"shares":[70,73,73],"notes":[{"peanut":0,"text":"Overnight: courage 71% → 70% (3.0 m to go), hunger 76% → 43%."},{"peanut":1,"text":"Saw one land at a polite distance."},{"peanut":1,"text":"Ate a peanut 9.2 m from the railing."},{"peanut":2,"text":"Saw one land at a polite distance."},{"peanut":2,"text":"Couldn’t see Bramble’s meal."}]}]},{"name":"bramble","gap":368,"shares":[64,65,66],"notes":[{"peanut":0,"text":"Overnight: courage 66% → 64% (3.8 m to go), hunger 39% → 41%."},{"peanut":1,"text":"Saw one land at a polite distance."},{"peanut":1,"text":"Ate a peanut 8.7 m from the railing."},{"peanut":2,"text":"Saw one land at a polite distance."},{"peanut":2,"text":"Watched Parson snatch one."}],"earlier":[{"shares":[61,63,64],"notes":[{"peanut":1,"text":"Saw one land at a polite distance."},{"peanut":1,"text":"Lost the race to Mote."},{"peanut":1,"text":"Watched Mote eat in peace."},{"peanut":2,"text":"Couldn’t see where that one landed."},{"peanut":2,"text":"Watched Mote snatch one."},{"peanut":2,"text":"Lost the race to Mote."}]},{"shares":[61,63,66],"notes":[{"peanut":0,"text":"Overnight: courage 64% → 61% (3.6 m to go), hunger 69% → 39%."},{"peanut":1,"text":"Saw one land at a polite distance."},{"peanut":1,"text":"Lost the race to Pepper."},{"peanut":1,"text":"Watched Pepper eat in peace."},{"peanut":2,"text":"Saw one land at a polite distance."},{"peanut":2,"text":"Ate a peanut 8.5 m from the railing."}]}]},{"name":"soot","gap":393,"shares":[64,64,65],"notes":[{"peanut":0,"text":"Overnight: courage 63% → 64% (4.0 m to go), hunger 72% → 41%."},{"peanut":1,"text":"Saw one land at a polite distance."},{"peanut":1,"text":"Couldn’t see Bramble’s meal."},{"peanut":2,"text":"Saw one land at a polite distance."},{"peanut":2,"text":"Watched Parson snatch one."}],"earlier":[{"shares":[59,61,61],"notes":[{"peanut":1,"text":"Saw one land at a polite distance."},{"peanut":1,"text":"Watched Mote eat in peace."},{"peanut":2,"text":"Saw one land at a polite distance."},{"peanut":2,"text":"Couldn’t see Mote’s snatch."}]},{"shares":[62,63,63],"notes":[{"peanut":0,"text":"Overnight: courage 61% → 62% (3.9 m to go), hunger 78% → 42%."},{"peanut":1,"text":"Saw one land at a polite distance."},{"peanut":1,"text":"Watched Pepper eat in peace."},{"peanut":2,"text":"Couldn’t see where that one landed."},{"peanut":2,"text":"Couldn’t see Bramble’s meal."}]}]},{"name":"parson","gap":462,"shares":[63,63,65],"notes":[{"peanut":0,"text":"Overnight: courage 65% → 63% (4.7 m to go), hunger 65% → 37%."},{"peanut":1,"text":"Couldn’t see where that one landed."},{"peanut":1,"text":"Couldn’t see Bramble’s meal."},{"peanut":2,"text":"Saw one land at a polite distance."},{"peanut":2,"text":"Snatched a peanut 8.4 m from the railing."},{"peanut":2,"text":"Buried a peanut for later."}],"earlier":[{"shares":[62,64,64],"notes":[{"peanut":1,"text":"Saw one land at a polite distance."},{"peanut":1,"text":"Watched Mote eat in peace."},{"peanut":2,"text":"Couldn’t see where that one landed."},{"peanut":2,"text":"Couldn’t see Mote’s snatch."}]},{"shares":[63,65,65],"notes":[{"peanut":0,"text":"Overnight: courage 64% → 63% (4.6 m to go), hunger 80% → 35%."},{"peanut":1,"text":"Saw one land at a polite distance."},{"peanut":1,"text":"Watched Pepper eat in peace."},{"peanut":2,"text":"Couldn’t see where that one landed."},{"peanut":2,"text":"Couldn’t see Bramble’s meal."}]}]},{"name":"mote","gap":504,"shares":[56,57,58],"notes":[{"peanut":0,"text":"Overnight: courage 56% → 56% (5.1 m to go), hunger 59% → 41%."},{"peanut":1,"text":"Saw one land at a polite distance."},{"peanut":1,"text":"Couldn’t see Bramble’s meal."},{"peanut":2,"text":"Saw one land at a polite distance."},{"peanut":2,"text":"Watched Parson snatch one."},{"peanut":2,"text":"Lost the race to Parson."}],"earlier":[{"shares":[52,54,56],"notes":[{"peanut":1,"text":"Saw one land at a polite distance."},{"peanut":1,"text":"Ate a peanut 10.1 m from the railing."},{"peanut":2,"text":"Saw one land at a polite distance."},{"peanut":2,"text":"Snatched a peanut 8.1 m from the railing."},{"peanut":2,"text":"Buried a peanut for later."}]},{"shares":[54,55,56],"notes":[{"peanut":0,"text":"Overnight: courage 56% → 54% (5.6 m to go), hunger 50% → 29% (hid 1 peanut)."},{"peanut":1,"text":"Saw one land at a polite distance."},{"peanut":1,"text":"Watched Pepper eat in peace."},{"peanut":2,"text":"Saw one land at a polite distance."},{"peanut":2,"text":"Lost the race to Bramble."},{"peanut":2,"text":"Couldn’t see Bramble’s meal."}]}]}]}}