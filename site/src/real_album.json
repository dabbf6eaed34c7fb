{"portraits":{"parcel":{"fit":81,"aim":{"angle":22,"power":67},"ring":[{"x":678619,"y":507904},{"x":661379,"y":512446},{"x":644274,"y":510855},{"x":629434,"y":503906},{"x":618273,"y":493175},{"x":611272,"y":480455},{"x":608119,"y":467260},{"x":608135,"y":454617},{"x":610556,"y":443086},{"x":614690,"y":432892},{"x":619979,"y":424041},{"x":626012,"y":416435},{"x":632506,"y":409934},{"x":639276,"y":404386},{"x":646200,"y":399646},{"x":653202,"y":395577},{"x":660232,"y":392061},{"x":667267,"y":388980},{"x":674292,"y":386223},{"x":681303,"y":383690},{"x":688300,"y":381267},{"x":695277,"y":378836},{"x":702210,"y":376282},{"x":709017,"y":373465},{"x":715616,"y":370130},{"x":723201,"y":369382},{"x":730250,"y":372099},{"x":735999,"y":376651},{"x":741618,"y":381511},{"x":746150,"y":386997},{"x":750648,"y":392286},{"x":754925,"y":397503},{"x":758767,"y":402750},{"x":761975,"y":408072},{"x":764354,"y":413447},{"x":765722,"y":418779},{"x":765921,"y":423890},{"x":764843,"y":428504},{"x":762486,"y":432273},{"x":758967,"y":434805},{"x":754554,"y":435731},{"x":749635,"y":434759},{"x":744671,"y":431764},{"x":740084,"y":426767},{"x":736137,"y":419952},{"x":733040,"y":411578},{"x":730607,"y":401920},{"x":728377,"y":391148},{"x":720994,"y":385602},{"x":713985,"y":390596},{"x":714752,"y":408737},{"x":714752,"y":427447},{"x":714752,"y":446593},{"x":712067,"y":465350},{"x":705130,"y":482819},{"x":693750,"y":497588}],"coat":"ginger"},"bowl":{"fit":77,"aim":{"angle":27,"power":84},"ring":[{"x":603822,"y":337393},{"x":602502,"y":329686},{"x":602744,"y":321969},{"x":604624,"y":314511},{"x":607864,"y":307574},{"x":612181,"y":301310},{"x":617336,"y":295785},{"x":623120,"y":291004},{"x":629360,"y":286945},{"x":635914,"y":283564},{"x":642677,"y":280814},{"x":649566,"y":278645},{"x":656516,"y":277013},{"x":663483,"y":275874},{"x":670431,"y":275193},{"x":677333,"y":274952},{"x":684163,"y":275137},{"x":690900,"y":275748},{"x":697524,"y":276750},{"x":704012,"y":278155},{"x":710336,"y":279978},{"x":716462,"y":282245},{"x":722340,"y":284984},{"x":727913,"y":288220},{"x":733107,"y":291979},{"x":737826,"y":296277},{"x":741941,"y":301112},{"x":745354,"y":306462},{"x":747892,"y":312268},{"x":749379,"y":318405},{"x":749649,"y":324689},{"x":749065,"y":330884},{"x":747934,"y":337092},{"x":746360,"y":343362},{"x":744207,"y":349568},{"x":740941,"y":355374},{"x":736384,"y":360288},{"x":731391,"y":365160},{"x":725627,"y":369221},{"x":719501,"y":373356},{"x":713226,"y":377592},{"x":706186,"y":379904},{"x":698813,"y":379904},{"x":691071,"y":379904},{"x":682928,"y":379904},{"x":674408,"y":379904},{"x":665611,"y":379904},{"x":656648,"y":379904},{"x":647816,"y":379904},{"x":639473,"y":378238},{"x":632424,"y":373521},{"x":625623,"y":368931},{"x":619267,"y":364163},{"x":613636,"y":358669},{"x":609031,"y":352337},{"x":605769,"y":345148}],"coat":"silver"},"fishbowl":{"fit":25,"aim":{"angle":43,"power":56},"ring":[{"x":648514,"y":325297},{"x":640816,"y":317242},{"x":635711,"y":306703},{"x":633530,"y":294649},{"x":633985,"y":281863},{"x":630932,"y":269633},{"x":618487,"y":260699},{"x":609947,"y":266905},{"x":606253,"y":280626},{"x":600250,"y":293637},{"x":591617,"y":305162},{"x":586110,"y":317755},{"x":582077,"y":331190},{"x":574014,"y":342667},{"x":562568,"y":350681},{"x":549119,"y":354080},{"x":535535,"y":352441},{"x":523653,"y":346255},{"x":514730,"y":336722},{"x":509355,"y":325303},{"x":507414,"y":313312},{"x":508400,"y":301714},{"x":511668,"y":291064},{"x":516603,"y":281629},{"x":522685,"y":273457},{"x":529513,"y":266482},{"x":536799,"y":260589},{"x":544354,"y":255663},{"x":552042,"y":251581},{"x":559775,"y":248234},{"x":567508,"y":245530},{"x":575214,"y":243396},{"x":582884,"y":241777},{"x":590517,"y":240633},{"x":598105,"y":239936},{"x":605657,"y":239670},{"x":613179,"y":239831},{"x":620674,"y":240424},{"x":628146,"y":241467},{"x":635593,"y":242985},{"x":643023,"y":245016},{"x":650407,"y":247609},{"x":657689,"y":250824},{"x":664792,"y":254734},{"x":671610,"y":259416},{"x":677996,"y":264947},{"x":683756,"y":271388},{"x":688629,"y":278765},{"x":692204,"y":287030},{"x":694080,"y":296003},{"x":693819,"y":305318},{"x":691080,"y":314370},{"x":685698,"y":322337},{"x":677875,"y":328167},{"x":668296,"y":330943},{"x":658072,"y":330020}],"coat":"soot"},"mug":{"fit":60,"aim":{"angle":48,"power":84},"ring":[{"x":232448,"y":198911},{"x":232448,"y":206943},{"x":232448,"y":215303},{"x":232448,"y":223500},{"x":232448,"y":231774},{"x":232448,"y":240112},{"x":232326,"y":248445},{"x":232183,"y":256469},{"x":232036,"y":264739},{"x":231544,"y":273455},{"x":229334,"y":282046},{"x":222417,"y":287589},{"x":213554,"y":287744},{"x":205221,"y":287744},{"x":197477,"y":287744},{"x":190011,"y":287744},{"x":182716,"y":287744},{"x":174841,"y":287744},{"x":166422,"y":287643},{"x":159800,"y":282404},{"x":157627,"y":274223},{"x":157104,"y":265889},{"x":156963,"y":257961},{"x":156828,"y":250385},{"x":156690,"y":242614},{"x":156672,"y":234978},{"x":156672,"y":227472},{"x":156672,"y":220092},{"x":156672,"y":212829},{"x":156672,"y":205676},{"x":156672,"y":198628},{"x":156731,"y":191552},{"x":156654,"y":184453},{"x":152130,"y":177788},{"x":148266,"y":170700},{"x":146677,"y":162762},{"x":147310,"y":154665},{"x":149966,"y":146936},{"x":154295,"y":139998},{"x":159980,"y":134078},{"x":166674,"y":129294},{"x":174137,"y":125741},{"x":182103,"y":123420},{"x":190341,"y":122371},{"x":198708,"y":122574},{"x":206994,"y":124057},{"x":214992,"y":126847},{"x":222468,"y":130944},{"x":229146,"y":136322},{"x":234695,"y":142960},{"x":238729,"y":150685},{"x":240857,"y":159196},{"x":240677,"y":168047},{"x":237931,"y":176529},{"x":232628,"y":183797},{"x":232056,"y":191210}],"coat":"cream"},"jar":{"fit":84,"aim":{"angle":75,"power":60},"ring":[{"x":667648,"y":345693},{"x":667648,"y":355770},{"x":667648,"y":367005},{"x":667648,"y":379681},{"x":667648,"y":394263},{"x":667648,"y":411580},{"x":667648,"y":431059},{"x":666966,"y":450530},{"x":655518,"y":466297},{"x":637238,"y":473041},{"x":618288,"y":468515},{"x":605068,"y":454214},{"x":602112,"y":434971},{"x":602112,"y":415514},{"x":602112,"y":397545},{"x":602112,"y":382553},{"x":602112,"y":369619},{"x":602112,"y":358222},{"x":602112,"y":348038},{"x":602112,"y":338900},{"x":602112,"y":330831},{"x":602112,"y":323666},{"x":602320,"y":317127},{"x":600589,"y":311728},{"x":598591,"y":307041},{"x":597627,"y":302372},{"x":597597,"y":297849},{"x":598426,"y":293595},{"x":600046,"y":289669},{"x":602380,"y":286117},{"x":605339,"y":282968},{"x":608843,"y":280235},{"x":612811,"y":277923},{"x":617154,"y":276035},{"x":621791,"y":274570},{"x":626641,"y":273525},{"x":631630,"y":272894},{"x":636671,"y":272679},{"x":641691,"y":272876},{"x":646610,"y":273482},{"x":651350,"y":274498},{"x":655842,"y":275932},{"x":659997,"y":277777},{"x":663746,"y":280031},{"x":667001,"y":282685},{"x":669691,"y":285732},{"x":671739,"y":289149},{"x":673084,"y":292917},{"x":673671,"y":297001},{"x":673458,"y":301364},{"x":672413,"y":305955},{"x":670502,"y":310682},{"x":667809,"y":315562},{"x":667184,"y":321617},{"x":667648,"y":328646},{"x":667648,"y":336633}],"coat":"ginger"},"flowerpot":{"fit":84,"aim":{"angle":54,"power":78},"ring":[{"x":783084,"y":397821},{"x":785299,"y":404579},{"x":786032,"y":411655},{"x":785096,"y":418701},{"x":783747,"y":425742},{"x":782374,"y":432906},{"x":780973,"y":440216},{"x":779542,"y":447682},{"x":778072,"y":455350},{"x":776563,"y":463222},{"x":775015,"y":471300},{"x":773421,"y":479616},{"x":771784,"y":488157},{"x":770074,"y":497078},{"x":767018,"y":505711},{"x":760014,"y":511611},{"x":750945,"y":513024},{"x":741981,"y":513024},{"x":733462,"y":513024},{"x":725144,"y":513024},{"x":716841,"y":513024},{"x":707974,"y":513024},{"x":700020,"y":509179},{"x":695150,"y":501796},{"x":693468,"y":493017},{"x":691872,"y":484691},{"x":690353,"y":476766},{"x":688899,"y":469181},{"x":687501,"y":461889},{"x":686154,"y":454859},{"x":684850,"y":448058},{"x":683586,"y":441463},{"x":682356,"y":435044},{"x":681153,"y":428768},{"x":679970,"y":422597},{"x":678779,"y":416379},{"x":678000,"y":409945},{"x":678685,"y":403473},{"x":680677,"y":397255},{"x":683819,"y":391479},{"x":687882,"y":386281},{"x":692730,"y":381731},{"x":698164,"y":377849},{"x":704094,"y":374671},{"x":710380,"y":372168},{"x":716942,"y":370360},{"x":723707,"y":369247},{"x":730590,"y":368814},{"x":737506,"y":369075},{"x":744393,"y":370042},{"x":751198,"y":371731},{"x":757778,"y":374161},{"x":764052,"y":377365},{"x":769889,"y":381344},{"x":775142,"y":386095},{"x":779620,"y":391609}],"coat":"silver"},"saucepan":{"fit":76,"aim":{"angle":3,"power":21},"ring":[{"x":718848,"y":463452},{"x":718848,"y":471098},{"x":718784,"y":478981},{"x":718564,"y":487161},{"x":718313,"y":495680},{"x":715344,"y":503639},{"x":709494,"y":509796},{"x":701638,"y":513024},{"x":693145,"y":513024},{"x":685121,"y":513024},{"x":677550,"y":513024},{"x":670062,"y":513024},{"x":662772,"y":513024},{"x":655677,"y":513024},{"x":648771,"y":513024},{"x":642049,"y":513024},{"x":635507,"y":513024},{"x":629139,"y":513024},{"x":622671,"y":513024},{"x":615806,"y":513024},{"x":608531,"y":513024},{"x":601524,"y":510982},{"x":595979,"y":506215},{"x":592791,"y":499615},{"x":592293,"y":492255},{"x":592096,"y":484926},{"x":591905,"y":477832},{"x":591872,"y":470893},{"x":591872,"y":464033},{"x":591872,"y":457177},{"x":591872,"y":450117},{"x":592341,"y":443010},{"x":594292,"y":436122},{"x":597506,"y":429707},{"x":601762,"y":423913},{"x":606861,"y":418808},{"x":612612,"y":414422},{"x":618862,"y":410728},{"x":625484,"y":407746},{"x":632369,"y":405425},{"x":639467,"y":403759},{"x":646691,"y":402726},{"x":653977,"y":402307},{"x":661278,"y":402501},{"x":668543,"y":403322},{"x":675716,"y":404782},{"x":682739,"y":406889},{"x":689522,"y":409678},{"x":695965,"y":413189},{"x":701964,"y":417424},{"x":707361,"y":422402},{"x":711974,"y":428114},{"x":715586,"y":434505},{"x":717955,"y":441450},{"x":718848,"y":448723},{"x":718848,"y":456010}],"coat":"soot"},"boot":{"fit":94,"aim":{"angle":60,"power":90},"ring":[{"x":305064,"y":482855},{"x":305152,"y":490204},{"x":305014,"y":497996},{"x":302441,"y":505198},{"x":295799,"y":508928},{"x":288041,"y":508928},{"x":280929,"y":508928},{"x":273510,"y":508928},{"x":265776,"y":508928},{"x":257710,"y":508928},{"x":249175,"y":508928},{"x":239847,"y":508928},{"x":229668,"y":508928},{"x":218553,"y":508928},{"x":206897,"y":507857},{"x":198802,"y":499392},{"x":198004,"y":487713},{"x":204583,"y":478061},{"x":215586,"y":474292},{"x":226411,"y":470373},{"x":235509,"y":464324},{"x":239690,"y":455963},{"x":240956,"y":446048},{"x":240617,"y":436443},{"x":240262,"y":426867},{"x":238860,"y":417184},{"x":237762,"y":407311},{"x":236261,"y":397565},{"x":234785,"y":387971},{"x":233344,"y":378604},{"x":232694,"y":369656},{"x":234786,"y":360945},{"x":239211,"y":353168},{"x":245468,"y":346772},{"x":253056,"y":342023},{"x":261513,"y":339054},{"x":270422,"y":337930},{"x":279389,"y":338670},{"x":288017,"y":341268},{"x":295890,"y":345676},{"x":302555,"y":351786},{"x":307491,"y":359368},{"x":310173,"y":368018},{"x":310150,"y":377098},{"x":308928,"y":386364},{"x":307736,"y":395408},{"x":306567,"y":404197},{"x":305518,"y":412962},{"x":304503,"y":421431},{"x":303529,"y":429546},{"x":302799,"y":437631},{"x":302098,"y":445424},{"x":301711,"y":453268},{"x":302435,"y":460788},{"x":303357,"y":468243},{"x":304602,"y":475643}],"coat":"cream"},"glass":{"fit":66,"aim":{"angle":39,"power":87},"ring":[{"x":655932,"y":275028},{"x":651496,"y":269333},{"x":646932,"y":263473},{"x":642239,"y":257447},{"x":637621,"y":251518},{"x":632843,"y":245383},{"x":629618,"y":238252},{"x":628358,"y":230548},{"x":628972,"y":222774},{"x":631202,"y":215314},{"x":634791,"y":208419},{"x":639465,"y":202230},{"x":644988,"y":196806},{"x":651149,"y":192190},{"x":657784,"y":188344},{"x":664761,"y":185229},{"x":671977,"y":182806},{"x":679352,"y":181046},{"x":686822,"y":179919},{"x":694334,"y":179401},{"x":701840,"y":179475},{"x":709298,"y":180129},{"x":716661,"y":181384},{"x":723856,"y":183257},{"x":730874,"y":185749},{"x":737618,"y":188918},{"x":743977,"y":192755},{"x":749843,"y":197322},{"x":755071,"y":202588},{"x":759465,"y":208549},{"x":762801,"y":215145},{"x":764858,"y":222214},{"x":765404,"y":229537},{"x":764252,"y":236761},{"x":761326,"y":243419},{"x":756897,"y":249107},{"x":752627,"y":254588},{"x":748529,"y":259851},{"x":744554,"y":264954},{"x":740533,"y":270117},{"x":736463,"y":275343},{"x":732337,"y":280640},{"x":728153,"y":286013},{"x":723904,"y":291468},{"x":719492,"y":297133},{"x":714832,"y":303116},{"x":709878,"y":309477},{"x":703810,"y":314928},{"x":695886,"y":316786},{"x":688077,"y":314567},{"x":682277,"y":308854},{"x":677406,"y":302600},{"x":672832,"y":296727},{"x":668527,"y":291200},{"x":664421,"y":285928},{"x":660239,"y":280558}],"coat":"ginger"},"carton":{"fit":93,"aim":{"angle":39,"power":12},"ring":[{"x":782336,"y":438086},{"x":782336,"y":449250},{"x":782336,"y":461370},{"x":782336,"y":474552},{"x":782336,"y":488911},{"x":779628,"y":503473},{"x":768142,"y":513014},{"x":752935,"y":513024},{"x":736377,"y":513024},{"x":721624,"y":509575},{"x":712713,"y":497428},{"x":712704,"y":482418},{"x":712704,"y":468640},{"x":712704,"y":455962},{"x":712704,"y":444268},{"x":712704,"y":433464},{"x":712704,"y":423465},{"x":712704,"y":414194},{"x":712704,"y":405580},{"x":712704,"y":397564},{"x":712704,"y":390077},{"x":712704,"y":383063},{"x":712704,"y":376448},{"x":712704,"y":370157},{"x":712731,"y":364280},{"x":711912,"y":358676},{"x":711272,"y":353140},{"x":711984,"y":347657},{"x":713905,"y":342479},{"x":716854,"y":337802},{"x":720650,"y":333743},{"x":725115,"y":330390},{"x":730064,"y":327723},{"x":735355,"y":325770},{"x":740866,"y":324543},{"x":746490,"y":324042},{"x":752119,"y":324269},{"x":757670,"y":325219},{"x":763016,"y":326892},{"x":768065,"y":329279},{"x":772673,"y":332357},{"x":776709,"y":336098},{"x":780015,"y":340447},{"x":782422,"y":345359},{"x":783746,"y":350671},{"x":783825,"y":356182},{"x":782529,"y":361638},{"x":782125,"y":367266},{"x":782336,"y":373148},{"x":782336,"y":379536},{"x":782336,"y":386299},{"x":782336,"y":393496},{"x":782336,"y":401178},{"x":782336,"y":409404},{"x":782336,"y":418248},{"x":782336,"y":427782}],"coat":"silver"},"decanter":{"fit":1,"aim":{"angle":60,"power":80},"ring":[{"x":580968,"y":302244},{"x":586957,"y":298624},{"x":593821,"y":296176},{"x":600820,"y":296866},{"x":606678,"y":299897},{"x":612115,"y":302972},{"x":615728,"y":307347},{"x":618517,"y":311330},{"x":620960,"y":314598},{"x":623097,"y":317746},{"x":624089,"y":321215},{"x":623187,"y":324680},{"x":620592,"y":327453},{"x":617436,"y":329549},{"x":613856,"y":330015},{"x":610512,"y":328398},{"x":607831,"y":325062},{"x":605133,"y":320781},{"x":601480,"y":315435},{"x":595755,"y":312445},{"x":590062,"y":315872},{"x":589090,"y":328482},{"x":589427,"y":342130},{"x":590400,"y":356645},{"x":591190,"y":371882},{"x":590899,"y":387669},{"x":588667,"y":403672},{"x":583695,"y":419298},{"x":575466,"y":433628},{"x":563923,"y":445447},{"x":549661,"y":453510},{"x":533921,"y":456895},{"x":518345,"y":455337},{"x":504522,"y":449373},{"x":493569,"y":440120},{"x":485972,"y":428909},{"x":481638,"y":416955},{"x":480146,"y":405156},{"x":480934,"y":394073},{"x":483437,"y":383996},{"x":487179,"y":375017},{"x":491791,"y":367113},{"x":497002,"y":360203},{"x":502616,"y":354179},{"x":508503,"y":348921},{"x":514573,"y":344310},{"x":520768,"y":340229},{"x":527052,"y":336565},{"x":533396,"y":333194},{"x":539773,"y":330002},{"x":546156,"y":326860},{"x":552503,"y":323642},{"x":558760,"y":320216},{"x":564841,"y":316443},{"x":570641,"y":312217},{"x":576009,"y":307451}],"coat":"soot"},"vase":{"fit":100,"aim":{"angle":78,"power":75},"ring":[{"x":338430,"y":387611},{"x":335782,"y":394042},{"x":333150,"y":400183},{"x":330129,"y":405866},{"x":327227,"y":411294},{"x":324212,"y":416363},{"x":321226,"y":421167},{"x":318317,"y":425847},{"x":314473,"y":429892},{"x":309033,"y":431104},{"x":303534,"y":431104},{"x":298324,"y":431104},{"x":293312,"y":431104},{"x":288330,"y":431104},{"x":283169,"y":431104},{"x":277827,"y":431104},{"x":272298,"y":431104},{"x":266469,"y":431104},{"x":260487,"y":430643},{"x":255777,"y":426899},{"x":252610,"y":421804},{"x":249489,"y":416783},{"x":246325,"y":411503},{"x":243304,"y":405853},{"x":240190,"y":399950},{"x":237470,"y":393603},{"x":234779,"y":386964},{"x":232282,"y":379965},{"x":229921,"y":372660},{"x":227649,"y":364992},{"x":226955,"y":356970},{"x":227469,"y":348817},{"x":229462,"y":340672},{"x":233393,"y":333210},{"x":238492,"y":326309},{"x":244184,"y":319718},{"x":249507,"y":312732},{"x":255318,"y":306079},{"x":262396,"y":300799},{"x":270395,"y":297035},{"x":278966,"y":294840},{"x":287773,"y":294222},{"x":296542,"y":295180},{"x":304987,"y":297721},{"x":312797,"y":301786},{"x":319625,"y":307330},{"x":325069,"y":314223},{"x":330370,"y":321170},{"x":336184,"y":327740},{"x":340882,"y":334795},{"x":344498,"y":342255},{"x":346300,"y":350282},{"x":346420,"y":358313},{"x":345447,"y":366154},{"x":343224,"y":373657},{"x":340863,"y":380793}],"coat":"cream"}}}
