// The owner's samples, most of them for runs of several files. Only each byte's low six bits are
// meant to be fair.
import ./samples { from_hex }

pub const fair_1024: List<u8> = from_hex("""
  4d7b4a4169735773576c566364496b66486060765d546b6c5c727a70547b6f684f5847697c614c6375714b5662494a75
  487e5d5b444e664b434f506b79415043406a6f64717d7b5a707b577d625e437d61535b6e5d4c4b673f76516078516076
  626d5e7443597b5165555372665a606d5871606562584d4d5c60744b417b455141735b6762734f4a7560485971685852
  4a556a757051465741786a5956644c5a7b585e496a584c577c52503f49715f477a52557a7d584b5b65485c5a7b425571
  65794658715458614a604577526262747c65515452424744554c53603f577d6e59695766796f47486c607a7a78446a55
  745a7a746d7e79636e6b4f4b444a4f78794a597e7d414957666273676770486e776c72726045503f6d4b6f407751424c
  4c51565f3f4f3f4c6e4370407e556c786e507d597e56774e437b7a587371723f70686a42455454735b5e46737c7d7e71
  4d413f59434071494d64506a5362535e7964495d6f594469644276736e6f7264687654766b7066427e79517256566464
  51516c5f40665a4c45525f6f4f447a4947517672675d696e7e7245644a6d7c7d5f7b666f6073544c7269724975567e72
  5d4369414b484a595777574944776a4954694d4a6c7d3f695f6c6269796074436658475f5c746b5c6a505666587b475a
  4e527c6b5e5e4965477d706768707c6274423f7d5e61454c4841526256726974445b695f73496278724a7d675e745261
  6d68576e6b625a4e5c746d56797258545a717060504a724e725a5f6e51474c5e564d3f43716a677760677a6c726c5453
  796356647046494f7666414664626261627a7359405e5b416d5867547a6c615d416b47584f525866785c4a44545c7658
  7c644451696e6e796141746d747c58706a79556379736b496b7364704c446c626468645e654c54614c52437958533f52
  425a417068406f7b78577779666e6f4567436c7a5b4145615864687454767a764f4a44576b44627352576975636f5271
  5a705275585b5767485849706f7c5e417c5e5f435c7449686856465a706f4756716b796f6442786061663f76544b506e
  5546587252547b646a6b44467c6a617b41775c6d4a49466c4f644f7d6e6e5f763f5d6c615d7476765f5766566a6c4073
  55744b5b457b445572775c51606b4e69676a617e764764755c407e5c76774566664d665a697341405758665d67515f54
  4c55436b524068486455647e5f755153444970475b4c71646a526967607d5f6556517e766c6a62406d6c584d727a5340
  4b40795f4e6d5c7465685b686b6253537c704e7c755f6073735851734d4159655c675543707e417273705747514f4856
  6b6d4e7351456a416e407371595c4271764a4e7b513f63686e765e71757659407c3f7b655e77597c5b6661605f437b42
  7b5b5a7a4e695170507156445b65744c
  """)

pub const fair_600: List<u8> = from_hex("""
  754464494c7b426f45447676754e5d754e4949566c506b457e5f435d47436c5a5d70634c4d704e5f5650406b6369404f
  555666637d605e4c724e4f614177755947505b3f3f4448434e62766e476760494a4e66535f65737c724f7c5f6e4d7253
  7d58787c7563695379685753626c68457c65427a584b6172484c60656a566f7c787d4e7769584c5e63566c3f4a64604f
  4e4a4e76567d5e744e616371634f654e707d6562443f555c69715e623f5b3f69746a4c43435442536257464353763f40
  597a726c6a4b6847774647485e52664d5c5159596f477b727860585a4d744f4e4c444e45714b7b426f587a7b55646977
  7b645840766e57595a484c5a585e6341657b5d57775b77414a737840467c51516254757d4c707d79583f6377523f764d
  6d506d6a50446e7b533f466a72606f493f636b7e794b5f6a7762626a654a45576346624a5a4b64745f575d61625b7766
  46635b517b58545a6643604c6a4a476c79754045584b4e68666979427b52435b5d7e6861407a736c7e5d65795157756d
  5f6b5f615e6073424b7e5c5f6070414f466e6f7351586072574b4a536d63455f52445955414f556a41426a6e525a4367
  466e7b6a5976547b5e73554b60664d5d58554a4c643f556366504e7b62435a554f3f6c4465735649594f68435e63507a
  48634756514f6a487e496f4c71784a64534b4f75616953775a62506658607c584b5169665d4a6e745c5c4d756c505e48
  77605c56576d446544616c63784d41574568715b69796477554472415c4c7c6764604b6e594c6f7a4f457d62526f5d44
  4e6f7b724d734e6b605a584a704659574e77774849674c6e
  """)

pub const fair_256: List<u8> = from_hex("""
  5d7c4c647c517174617e7248505756645e4044547a6c78765a4b557146525b6d4a7859406a556c507360637c537e445b
  6047467473577e72404a7360656b465e576c70557654714d4e7e7942794e57426e616279554c5b6c525f756e4a6d5f48
  4f695444454e43557a795b5f486a5d4062524b566b45774d5b7b747c7c6b4e70596d59434c416d7663604f6d776b4771
  55785f4e487a4366764a5a613f5f5b45554c7e765f4e3f645b664b5d6a6d5d6c5a5d455a45545e5865405471487a4a73
  466a425c4952594f5347427b6a4b6a7674746b4e6c7a5c554f5c49415e7649714d4e46585c75535247695e654b767e48
  436e73704f6e4e4c7b503f466b5e526e
  """)

pub const bit_2_stuck: List<u8> = from_hex("""
  7a434340536a5b70424253716b5a4b7871426373485942526b7b50697a41606b717a635359584a59525b7b6378436840
  42624b725b634b625a6362617b634363505973517a636b407b5a7a41626b62426a584b5a4a7a6a4271705a496862424a
  735b63404b62534850716b7b6942587a70605173737b4850724a434a79637b784a7871625a6b7249785b71427b624b43
  7842484360596b50505361697162697a4b517a62626258506a6248734170535951585a5a626b72524160735951416b70
  797178424160734350724a605351525b5849414a51495263507953516343505342614a63415a58424b51717148504372
  5142686071435a785b686a4a40404b514a586a5b5268506b6872784870524161686a5a7b7342517b5969437970526b58
  4b6268436048606961497860795b50607952786979416a527a425871406b6940525141725941597a687b58604163486b
  7879695b734a7a6b707963526259697278406a727b4b616b716b6069607070607b6a61707060617a7b607a63506b535a
  6b5a5b524b61635041794a4b694b5a597a70595a4b5a786168605b5b4350606178785a717948796b6a5b7a5a4b6b5a53
  5a71424869514b727178737a595b406a5a784060607370706b505a5343605253405851735359625a79534b4b59497b68
  734a437971595b417a50684052724363427a734a51795a526b41414240615368425a6978637858515840735b4250794b
  436b6b59726068515b734b5b4b7b49524179595b707a7b7840797a48635b586a707349635370705141414a4b7b5a5373
  78525a426a6251536140784b4048584b6953794279505a51534b49437853525371607a6b5868405b487272795a424159
  5b4348787b4a6b616a7b43416a68694a58626b634952705b7b48515b5a405348615a43485251494143424a7b42525852
  735042717a596b51515261795a6a685352796b415b60605271586971
  """)

pub const after_failure: List<u8> = from_hex("""
  706d52645d63595b75735e61565b594b706d7344755160763f595a707d7e4c6a704f6a47456c755c4b577c465d555648
  607d767c5d7040575c72796f7a61647a4b7c6f6a4e78634e624476587d6563734242767169566d584f637674505a537d
  5173614a7a45515f4c48415d457b657979717454535542744e7c4f624b645b575573795b4671405f407c755f547d534d
  7c76686040717158504b4b5a685f477d3f7a7273787c75557550475f447b535f72476b727760697775624b7a49566458
  555451466349524c72425a4d3f46717842797872505e425e404c6b7972777d716e3f647c5e7b6b4457557e737878796e
  5455573f667d4b76647651424e536f5e75704876706b5f5b445f7a4e443f5566474872687065747a44655b716d4d5773
  587e6148466358734a437b7b61527565475d69567e594e7e467a5c7460663f655b4b4c56674b4f504c6d5a66683f406c
  5b47794c4b6760746f61496f5e587c7a796a6855545f4c567a475a765f5c567b4f4a4c46625167725946504f5e4c6a52
  5b5452764878696772657e4e79674e4b7e5e757a5651747a57767e5262715c594546716071785d566f5f725d52735f4a
  647644447d6a6b7869415850484751784764645f4070404148665b627c637b59416b61516343734f7e42715a4a61685e
  474d597b687153706966595a7c437548574b555f5b587b6e7b494d654c457c684b4e6f5f7e5b6c7365435a5d55767e59
  726b7b73505c5d6741675c6954725266715459547a4d5a7d514956514c6f774b77575d4945576252404773507067604f
  407e764d6b6e5349426b56644c514b414d3f675247716664
  """)

pub const fair_100: List<u8> = from_hex("""
  4e6e6d65736f73647b41544c736e544c707c5a5d5a7c714859667b44475e4a4f7e7868484e67566f424a7b43705e4b7b
  584967444e4064725667637a62637d685a5359523f4c6e546641424368566e4b4d7e686276405f4a63697a497e4e4e5e
  555e5e43
  """)

pub const period_512: List<u8> = from_hex("""
  71596d4f766572607c5b6b7e45675563544d7445544a4f527576435b6a5a5055716267436f7763586a7d644b6368643f
  474345694e7c4d7e527360507a6950435d765465776c6f7774455a6e596b79614a615b5d46556f704160535079475746
  7279607358615f69756646497c5f7a46407d606c76417e6e54797d5376505b524f6a40534f786c6c4744613f47405969
  656a584f494d68507a45487846407c7b447a5d5260704b5c566a4657424e5b656b52414775796f42774e54425d636b6e
  5b7d465f5873404f4e40765449676761715e513f4a48665a645b625a594344744a64556d5f4a756a703f7b446d545064
  6a51536b7b797e6e694e674c5c6c4f41666a7461424e42786f3f486a69736574445245794e63693f68487648485f5f63
  50785a435b3f6d6c52497160414b647b517343516c42756c4141495d754a705d515963456d6f615a5e4c6d3f77704b56
  745d4f65433f6d7073757262474743766652585d7566536e674e666a75715e56777c406a546559655e694665783f7842
  5e464458635f63715b485c53754d6651485756414e414e7a517a697257637a6d7a435f4148746065466750515c44624d
  6273756d7c477d554855537b434660475f6c51776f63565c7a48777c574152516e6f6656666065665b5d465b7c6d5e61
  7478674345453f4a5f7b5a786c495e645853466d534949696750534469476d4f71596d4f766572607c5b6b7e45675563
  544d7445544a4f527576435b6a5a5055716267436f7763586a7d644b6368643f474345694e7c4d7e527360507a695043
  5d765465776c6f7774455a6e596b79614a615b5d46556f7041605350794757467279607358615f69756646497c5f7a46
  407d606c76417e6e54797d5376505b524f6a40534f786c6c4744613f47405969656a584f494d68507a45487846407c7b
  447a5d5260704b5c566a4657424e5b656b52414775796f42774e54425d636b6e5b7d465f5873404f4e40765449676761
  715e513f4a48665a645b625a594344744a64556d5f4a756a703f7b446d5450646a51536b7b797e6e694e674c5c6c4f41
  666a7461424e42786f3f486a69736574445245794e63693f68487648485f5f6350785a435b3f6d6c52497160414b647b
  517343516c42756c4141495d754a705d515963456d6f615a5e4c6d3f77704b56745d4f65433f6d707375726247474376
  6652585d7566536e674e666a75715e56777c406a546559655e694665783f78425e464458635f63715b485c53754d6651
  485756414e414e7a517a697257637a6d7a435f4148746065466750515c44624d6273756d7c477d554855537b43466047
  5f6c51776f63565c7a48777c574152516e6f6656666065665b5d465b7c6d5e617478674345453f4a5f7b5a786c495e64
  5853466d534949696750534469476d4f71596d4f766572607c5b6b7e45675563544d7445544a4f527576435b6a5a5055
  716267436f7763586a7d644b6368643f474345694e7c4d7e527360507a6950435d765465776c6f7774455a6e596b7961
  4a615b5d46556f70416053507947574672796073
  """)

pub const fair_255: List<u8> = from_hex("""
  5a5a475b65737e44516c6c60646c69647d5d6f7e664a46757240485d4b52484d4e7259605e624a5b61557d723f564f46
  6d6279654a6a54514f51785c525a73524d3f477c77474f585b41605c625a726d785c666f797b5f4e544d6c6b66757654
  6761676e7665734244464446694b573f736e6c554d5562447e505746467048537c79705e6d424d6a4e7b4c7160774c55
  64735b677b5b534a57656b62594c5b6f43545c4072783f5f664e75545e6a5a7b50616563574f727073794e6d48457465
  754a744f4b564368706a7d576e415b7d74467e7274487e4a5b7c4f527c6f5d6a6e58494f427a6667555f68516e6a4173
  434a676c6d4569795d47404a516e6d
  """)

pub const after_short: List<u8> = from_hex("""
  7c55594d79526678767577795e79714f6245426474786c4e5d44616f4568544c5b7977526c78447b5d6668465e5d4c77
  41764171603f78765b4f6e606569644b60743f757b645c696b3f415b594b5067615d60516c65455d513f67736a6e577b
  4f6d524d4a5771527579585e4156484851655d5760527d425a74613f4960525d765459616248747a557b49444e466549
  62565356735f52665a5761555e4e7d43726a56657b47756c575e736355444f734f6f42763f65465343616b535d4a753f
  416d71685863636f70745265637c5d4c5b484a744f564f5078675c4d4949643f744748607c476c7b7b747e4b714d787e
  745e6e525957527068636575407c566f7e68744a617b425b64465676645c517869675c7a4068563f51514d4e6a6d764c
  5351575e7a5f4168436d456f4d74755f78614f5077496b704d55584d635b6e4673547164786a506e605a72517156696b
  4c5d7d734e72504e6c456e76507241506953504c7e6677585a6c7e7641747379566b4b6a604172625d64624979506859
  7051636766736e61626f635b3f62484a7155557a4b534e4a6875575479755772764a6b5a547078425064657a58544e55
  7c776b6047634446494d57505857455563724e5268547743606e586c565f64595c424d727a4b7b61587a417d7c664d76
  7e52437540766e5f3f77456a414b7d4f5c5b6e47564061415d71403f757e507e745c6949754644574d4c61784e5f7075
  5a6b69624f515466776e655c7671706d593f7368467741694c6165445d4c775c515f5875657c5b597173705175746974
  516059464075745a7366635d7e6e51667d47456b5058546d
  """)

pub const over_limit: List<u8> = from_hex("""
  47444f6b77656e475f67775b47585042646878586a4969755c7d435849755f687b4d75615d48764d64597975497d7456
  6978605763505e60527d5b785d504243445b717253605a4a724a79495a535c73756b7b78754b71466b6375437b756d50
  4a716873746046434c464b426c6e773f734d5f46534b546b4c7562596376597445685e75465f7e6e495c575c4e65475c
  407152427974737543735267736e65594b4d6555475a4f7c48645d50756979534a45745267447778464b4250627b5e7a
  563f7a576e627773514d4d4c42494b7a78745a696d7c7c48687e474f637e4f6c566941565d635d6c6c7a50644c477c42
  546f61687b5d684f52576871647567674c736b755c48405e5e505a424945664557527b4b69457e49705b75616c566960
  7a49624f46445952564a446a6f7b53576869656367583f63705f62786f61756077627b6c57587a454d5d4845556b677d
  4a6b5c4056404941655972687e73447b6844684650405d754142665d5d565b75487d53634753755a695c616948627642
  54487e6d5e7d626e7b44715e43726a605966706d7e7771747d6e5b594c6d475b764678557e5f705d4b7070506b7c5a58
  57665f7a3f767669425662704f6e4d6a47746c567751425e497452626b497b7b5463696d6f6943694c6048786c717658
  7d687069767a6670405c7d3f43405e7e72476644526b66445d57446b7c4871644c6c7254525a494267795f6b7962546c
  6b7042794a6e71636b6b7a586d65737c4b666c55695c796e504a78646b7645565461704d415b7d665f465f7969504a4d
  4d4c514d3f69665250755f543f774b3f5c4c695d74776655533f547c495268416f437d5163454f585465544f3f546147
  427d586661654f636e625f6666544e41706e506e6257415c4c6c63417846494e3f4670744b526c4f545e4a606f6a494c
  69595b5168685e446d416f3f63716c7b754e3f7667726168507b6e4b
  """)

pub const at_limit: List<u8> = from_hex("""
  5c43577264624b7e7d5b70615c4f637d6756615f45626a625853447d586367595467505c457978696a66665b6f745758
  536f7c57624a62795679775a6a775840677075683f4e7172755145406b5169536f6b5247667e5c635c604f5a416a5967
  456357784a7a724a635f6076456d6d444467445276637d78405b43517d5144577c4a774463666c424c62574b784a5756
  584f55755f52566c4363434951744a413f777059596e52747a65484d6a583f506e76734d4c5e6151504e6478586f5346
  44675354685e7b5949785763696d5c7e49423f7a50484464467a6f537d61647664475b6b42757d7569615d6e59557861
  6264605b5d62664a7a407b6b786c7a6763594c5254437c44755b5b47755e444356527e5748575151424c4b577b4e5c65
  6e5851795e727347524f766970735b64474a75637a7c494175485c5c40506f4d7a5d4f7750507a595a485e607e657a7d
  5f504a5d613f7d4e7c6575664642666c5e6276515a606b495a657a7e574e7c737d51797a45466e46567a404c795b6f4a
  4a405e6b5170494e68525b6b796d63544d5547615e49566c64574059705c596b5f756c7665577c43445e416a576d6179
  4e69635a78585551706d626c6162607b7073545a455b417a52717b7d5a496940484b40664c4e536e597d68757e48686c
  6858575775746d766c607477714a7e4c794e68706f436b616c68714451563f5e
  """)

pub const under_limit: List<u8> = from_hex("""
  47464054794d56707d7350635e5b5e4f506c5e4c6b4052495743635d616b40416944787e4743645856434d646074586f
  75727d425043635e7e5b50686d724078477e40536669437e57655a7e7c76585c607c4371725665666e4643675d4e7b62
  57517e604856594767596252706679634f6752716c5f52416e6a5b415667584e7b4d676442486a42434b736a54556e72
  5340605579675f7b675966774161664779597a7a58565c585e7b7854556d57765a6979774a406b6d536a4e494c4d405b
  4f465c67537a445c63404377635479647476664e5b6f5a4d634d467c4c6f724a58794c604074506454795d723f43787e
  4f5e647c424e5b7975515d5957624c77733f7a755d5064614847704c4b4a7140776f73455c5e415e654a655e60455440
  70416c4d78524f575a4255755f7c7460404e725c614a694a76526d785d657b6e6f7b667857455a6c417365585c5d4f68
  55675175436d7e484a6b6a5e5b7048535b6579466078673f7744675f416b50517d5547527643415046406c58754e5844
  6d47544e53467b4777786356784a664b6b4348563f416179646a6e60584775504671405b49706d444745756a715e507d
  7b6f3f727b574e65726c5e41635a6451416a3f787a764a5a52606a76656a747e7b5c6642737a4b736d464a555157404f
  64527a40664b5a74474c426573505747616a686f
  """)

pub const named_twice: List<u8> = from_hex("""
  594c7271414e6a5d74796c526f6a74725e46434e73404c455951415c797e627b496e736753505d6a695e7e4b6c625162
  51566759447760704879755a675f667e63644673797b5243657e555d597b4a5865585e76434e464668794b556b555064
  4c695d676c6e71657b5960587e4b4f464074496579703f624e6e746150496975424e5a7e7e545a6a4d464c4e506c5570
  60486c676d456d7a7b42617062787b7c6756633f5f58545d7757444a4d5b6d524e7d5f52605b416e577b5d5d70665973
  6e517650427445537d626c7b403f45466e4a6569655c407c757e7a4a625d57675b6872564d6e6b4f446b61604d507b53
  75404b444a665b4b75674b4378595c795f6356415650417e5c515440757366614b7d55637068657c684f6e6e58424e3f
  686e7e557472466b50724d5273755e6d60787c564861537b5656615c517c6e6c485d3f616a505f45476e60407b536242
  6e6a6c54505659517c4b46406b5e5566796e6f61726d466a5d71675b62504c457350787c7877453f545c4f3f7d705240
  5679497e7d706f7a467d786e435c6f4554435e6f585562594c5b767e6b5f62507065765d7764537645734c65756e475d
  66516e526b786673674b767a536c6f51744d6c415b78666b534873724a7c5f6e57627a6b50715f6f7c5048445e504e47
  5f784b627e4767604360427745796d727b634c585c67724f4e4150695d575745
  """)

pub const bit_1_then_4: List<u8> = from_hex("""
  6561694968705d7c45455d40797d4464654d404858686d5c6c55754c657d657575654d4c756d4959654469556841707c
  7059484940496c4570594c4c517848486054757971795868644561786475705079616875784d61406d657068454c6968
  5d5c4d5548795555487879416154647d4550495c5954596c44747d785d75614c5070695155447d7868505c7454557845
  4444654045656075486c785d6c51487d406c6c7164655c5d7d646d5179454c7969657061546d685574594d5150496851
  504d4d68647041744d545959785071697158457d50594d50517955615460406d45546d445575485c446d697160684061
  686c7979497d6064615874457c71605478795960756c7560694c45456165495d654c485570596079716d407469794175
  4d40695c5469607c5d4d6174755869586864494c746d417d5951786d6c50616d7c745c5c6d716561616d4941454d7449
  55714541717c5070447149617044645d5d5844705861494851585c7d705560704d4c714178556958415970505c71406c
  4d506c50684458616c7454496145507d6479486d5848457c6c74606c7561795d7d78507079784551644c50786464447d
  59494965755d586d4c4d6949585454786d417950707d4c4d5844657c505058587c6978416465647165705d5d60516d59
  585d48544940794479484c515445614578505061456d417d5d5578457c7d7971606040694c5478796d6d714d78554440
  4c4949495c6d695061547964607d4d757c414c6c7541697d65696159654d545471516864494d644d5178444c78784869
  4c5850557855704849496574605850557960645850614541444954416141404c7159445c4c715d514970556d49514c7c
  6854697d5d5570604d597c545c5164485551485c756c587040507d7c78587964406c484440606479454c55716874655d
  6d44407145657d5071416951596565556140546475614d797555497158414179544149456c5d4d54655d745875545560
  755d457858714d505c5578695141486c447468487575495c614849594045416845647d7d495c4c6c495854615851685c
  545151695c697c6c45496d454d6d487065684c585c7945785161407945504970496840757d604d5c714c447c5c50455c
  4d656848516d6d71757955606c504c4875797d7549704949604d65684040786878754841715950556079494d546c697c
  5954607154484460595c547c745060796d4450605d516c5c6c51557574786465697468756440796d6954516568697979
  69714d6c58646459687069485d405d70795c7155517440586c64515144444550786c40645c585844404d4945585d787d
  64497d555475604d5c4c45757070595c5460594d656c6c746d7850784574647075786d5469445d445465685454496148
  705d7d6c484d48557c557d6d595c7850
  """)

pub const short_of_lag: List<u8> = from_hex("""
  6e4776504e6d46705148606f4c6d7e6c6c74426155784377515a4367605f6d7874625542574849425741556652666653
  715a4a665870556e3f5e55795e4f65656e4e58435846624b625d727b4a5a467c7b7072477479715c446c6b52634e4642
  3f50554a727b6b55716f616d416466437443605a62716f6c575f4e624f74416d7053684876654a6b545f587265774870
  4c5b66544f6050687b60425a41414a3f595e5f69514d4274567a755d61706572764c6d494e7573646973784662517744
  5b7449407460455176427c6e4b625c6b587a5d4a584f535f685f4749715d646b594a4e7b537d5a5a45577c557a424f76
  5c604e6964595f6057646b61775d655f537972794e455c546669667b5e5e516948544e725a6249495b6c6846727c4d60
  6d7a556b4067687b4669576957587e757c667b457e756e534b486c7971615a7b5a47727871705166775c68624d466052
  6c6a4f6869476f424761615555794b5671797572694d5b6156685e5468574c4144545845775040756a757a654161746c
  416571726173777843756666505a6974484b775c537e7a426a595a54755552574e754d7d43724e6d44565d765c6a6240
  566643574550765b70544062534c7a7b66536e67697b747040416748406e7d5f73514a4f41735f654f6552457d735a62
  6e4f6f6145704957447b48496c4247654356447b467751705466734d49755a5b47425f4266416743684c554d694c5573
  6c7a4d74516964655b62645f74596b567578407a516a565144617a73696f4978517b5d744f6852574f3f617c6654584e
  5b4663696242485f5167566e72417d6b5f664c7c6d69504564453f7c5f5a59694e48455e576e4b4d717b4c41584e7943
  7a4c5f5c6f61406e5e734b5c4140697144485875477c42504f656c4e6a6862
  """)

pub const enough_for_lag: List<u8> = from_hex("""
  5d79434c7c4e6a4b5a7b426e6156505353426f56675b785a73586b6a3f774676697a4a7b6b425c516c7d767143544843
  5f726f55754562645c5d7c74775e7759753f5b586b536f553f5a587b747667564d5c7e3f58587342537d7275415e5563
  6d6a713f40457161507142794b466372615168706078636c537d50537c686d7e6969566f7b644a7266516268584c7c5b
  7144404d58506a486a4e405677577a5c71714e49456a455d6a77416f63527b7d4c415b66415c6643437b547744575a43
  406d6b676a5f67576d697751507d457c6d7179694e6466676e4b404c45797959666c4b4c75626b704a525e6463445d57
  6a6065515851404f4b637060444a4e6075725c5c6647425b487166595b5f564d49617e6161686f6d41665063564e6163
  55716a604045475b6a554b757772535c72685e436262647a675644524b77787b4d407a63435a7944535d43627a7c5451
  7444634e4c546f607752514e707679415f61607d53565b527067694d5c77686965447c75656e7c71405174605a77654f
  4e476a677943545044534146647561464c60646f656f5145794443495c73416567795a516f674b73426c687e59524a61
  7551716543735f6a65506c4f6b725c417c4d754e6c4568694c5b7954427553745b706050464a74767752507a757e4c5b
  594141407273766e715163446c5b757765626e6263495a7a4c43766e5a6d737478665064786c4378765d6f576e5c626c
  4156784f726d6a5e5e526b5b756e60606f6266676b506c4b77524a68787b6d7c52664d517d50466c7c7048645b737c6c
  746f75407b5645784e7840694c67797e73754c4167616a577a6d607e703f634d7679585970744f537b6b623f487e6f67
  6141554f5b7a715d51585a53797940593f5f546d4f57607b5f58694d54645755
  """)

pub const before_missing: List<u8> = from_hex("""
  686172497263514f467b60694a6454694c774a5b766b63625d555a514c4d7a614560655f6540707e4e7e6e6474777363
  4258696f4f78436d60414f5f6d4d7d3f70423f467a754a7966746861684b604a7b56687167634d686e5e7b5d7a465366
  5144794d6a4261596b6378515d75774f4474576466436e755d4d50615f624f5b5043637c7052464f5b42436d6c744750
  464942515175705861755a4b734f447362515746537c64605661666b7756685d535a696e4f786c3f54477d776d5c5a42
  6c6463627368544149483f5b51564d63685b597e595f674d7c5b4853776f607e5767594749664a76435c677a42517d43
  7641755f7540454b5f6b484b544c72617b766749507572407b76694e507d525e72514b4640717566426269527b547d5d
  584e43775e7a4a6c3f625f4d593f7a7269456b61495c6f49655b52754d61574a7c7752454a6d725f454746605a547d76
  6a795a694f654a555a607841415977734b5944774d4242796c7269604241505e6b7870735c3f594f7a5b40464c43415b
  786e7446446a56514b7b48655564795d5d54544c5d416848437d737871794b4c5b6d7660634064567d4b52654a5f4b42
  7a7a57734d667e5b7d5f4056454e466d4c6e49546e607d497c68574d7a59545d45777c4d7a444e7c4e64594b6e726448
  73715f5c4341667c7a764360517c4c5b455b4f5b785367637159687075705867537c654c48645f59507e665f547d537e
  724771704e796b796b4376676263794f6065534470597b4b7a486a79785065656e7d6f41447d4d5f485d575848515d69
  526e7d68575c54447079657e4064746160557b7677587b6c
  """)

pub const after_missing: List<u8> = from_hex("""
  755c494852524f4c7c54454369517c5e484d44707773554f5e7d5e7d504b4c6449656144445a574c767040647a75674f
  4b695a775377605d694555693f43545b605f526241404957505c7d685b507d605060634f7a665b61503f60516a5b566a
  534b624d59584f486f6d68527d585b5f594f7d5957654878704478506d4956516c765144795f593f5151484f4060567e
  7b476b434174587b734f453f7b7c6c4263716d6f675e4c5f7b79455d5174406b4e625c776875525e5d506a615578633f
  5f644f654e5e475865677c5d7957447d545c556b7574633f564b4769645271717a5b496f717b41656b526a714a78586a
  6a4e62605f654e794f7354754d776760777276654d7b4f596a77427e43415c516053735d53767c70435c596d4a6a6350
  6b6450575551567d484d5f49545a406d726f40466475564c56714e597a407673645f4454684c436f68764656456f4754
  3f67743f3f7e6051706566565c75696954705355417e6870445f7c5f6778466c5957776b5c465251607447497d73736b
  73526e6075576a7756694755615679506b7852634b75566d4a7e6870476f6b6d736f7579427066614e6c5f444b4b4a49
  4c773f4262537a795752576774734c7d5a466545637a5668445678445c497d47406c717b4d51515f534363516944445e
  6d7d475c67666362526f6a435b6e4f664872696e426d544e62765a6b6861625c5670584050494f5661747c5a7a54797b
  5c554369417e5b59587370796b56484e6e6774704e6977626575524c66597a594e45434f77585d5c635d44605e607c43
  555a4e7a3f75496f65757c56714c674f67654f6068604742
  """)

pub const unlisted_a: List<u8> = from_hex("""
  4756414c697641475973696d747a735350416f4863485f5541606d5e61665f4c6154765842687856537e555a727e3f47
  6e4d7e69714646487c74647a4d79707d6e44434b4e6d44633f4556725e78426e725b6b70666465774551707d59686b55
  46505171414a5a4a585c44527a63587646535556467e3f724961484b65617d4e5c7b756e604961435e5079467567725b
  5f7a4940724c777d724f727751444c4e7277426d6f5c7c505b75685047744e5f3f457d5f774f6e585a786859566c477d
  52547a6b5a604c7756497d6755634953666240616f44437e4c4c5e5e4160616d6a576c76754f7044407b4b78584c4945
  7b514e597b4d427378445c6c5b57646e6b4c71665c705f6465466c466e3f4e57636059625352494c4b4a5c4961756669
  677d777b5b4263694f5e6140
  """)

pub const unlisted_b: List<u8> = from_hex("""
  77447a406774484c6e477d7b7478577749604b7a6d6b5b6943505673445c6371437b6c6069677b6e6f74534353524e53
  53793f624f7b4647526b6e40446a514f63786e7a677c6c756b7b3f4779727c4d4e4856495c70784b71684f4f465e434e
  79485d7b477250655c6559656356544f435062735f7b545d667269416e7a7379536c4b725a5d5c4c7a4c4f79496f705d
  4d6b6f76667c6a417d4a55656e5e734c77575a54736c3f674f4a764449536e7c455d3f70595367766474594f635b764f
  776b5a6c667c7b5d7176734a697d6a6b5b5b70466445665846636d5141775a684f5e4c646c5b545171594e4b564c4541
  3f763f4d7e45605f604252625d63474e607e78615d714f4e494e704460407e79457a4476507171574a6a7b4664635f74
  6679486d4956535d694d7e70
  """)

pub const uncompared_1: List<u8> = from_hex("""
  4e6d646d6e4d4a3f40796a6d7457647956614c537a7d7449524b405d7e4b504b726b566542554071705d6c3f54654a57
  7a6f44777863525b505f72515e5d405b4a516a79605172537a736a796459407144496c6b7c6b62474643787750656449
  604b6e495c7b467d407544735c7d724d5e5168536a434e4f464d64775a554a5f5e5d5c5d705b6e4f6c5142676a6f7c51
  6653444b6e4f725358537e7d5a6140757e5748495e6b4c7d547d4279587744657a3f48456c554c67545f465340514453
  4a49725d50535a3f4c6344774c45625b74774e517e65586b5c657c5f7451464b526958717e47667d5e4d4c497657624f
  6c5d524b62554c5b70756a4b7657427b
  """)

pub const uncompared_2: List<u8> = from_hex("""
  6a537055667b4e5b466b72797659624740677a5d407d72476a674e615c657a555a4f765b4a59564d626d70555a656c53
  4849486578674069707b606f6c7b66757c63645b6e3f4a5b5a595a5d56716a696e57727762676e635a55565760575e55
  566b505b7a53424d7c57725d7c676e7d4c63425b4075644d7e6f6c4b4277504f686b56775055504d44794657425d7e61
  46414051623f78634a3f76416e7b427b62716c5f485f7c43447b4c5970777259667d446f60615e61605b5063444f6a4f
  5a696a4b766f7a714c4b4a4548534c774c5f787960635a7b64754c5f6e5b6847725b60716a53686b686f5879747d4e4d
  644740517c6f504b483f625b7861463f
  """)

pub const uncompared_3: List<u8> = from_hex("""
  4445525f766f5a514e754659627d684b58774a67727b48535875646b5251766764774a5762574e6568617257706b4a45
  4655767b484142636e4b74634649464f5e77784b64776e5972477a617853645f785b60756459784976454c535c576849
  4a4d74675a6d4a795865587762476c7b785f6a7d7c557c5356576c416e7770497e536c517671544578737669723f4845
  4251426b60794c6148796e7d507b6e5b586b70636e615c5566437e7b664350556e5f706348476c757263443f54634851
  446d68716863704372537a594a5d506f6643645544717c7564455e414a71547d546f6e5b727b52437a4d4e7d7c4f4849
  525b724d4c41565b76677e574e474e3f
  """)

pub const fair_575: List<u8> = from_hex("""
  7672644c635b5f5b56557660424f724e5151474e7d607e4679764e5d57415e585972687855566c6070657743537d7a42
  54416155696b624a655b56596d596366557d506d5b684d48614074505374474c766a586d4a6e4a46516e545565475b40
  61664f51674e7c5d5273535b6f66744d626c5a716a63795e584a6e53447669535b467b7d436f4b65494b526666427c79
  50445144506364577052734c537967506e7360646c5051534d5f4d426b736a7a4d6052455b7c77684444405943647a56
  705e4a5d4b7e51475d7c45794c716e634b65596e4f5a404d614e4c507c41535b59647d716c5b4e4d62787c4a644f556c
  48544b404a625e467465484a53543f53724c5c525f544c474f7255674c544e4d5563457849726d4974577a6073724f67
  607e5243725d4c71577d7b527d4250545f6b4d3f50676d754e684854495d797b4f614b404f585c476362484054776f7a
  79784a5d597a6d704b565c4a684a42677e5b766f4f6a6c5845524377544043727470695a76404f445f745947555d727c
  4d545d6e6944557453615e78405e5e6b537b4473496f76475f5c5f58615c69667e70754a786d575c6d7d536d65415d6c
  47685f665d4d4f47416d4549693f6845405f4b604c684e61506f416a797878406f527860675a64617a4f41675a574844
  534e75587d4965627b3f57777d545372405d4c4b635b7e436b776c68614c7e42746d65416c7d434e57574c7d45546f48
  53486d5453576b78564b73767a7e405c67555e5f5e7b416b746b51517d3f627d73686f437752406f7843717a504671
  """)

pub const fair_1152: List<u8> = from_hex("""
  757c69635c4143676b7b477c494244584f6a4f51557569775545685250414d4b51776b50757d6d4453735e7e6f533f6c
  4e6c6357525d5365696076465c6279405c6b5f4d655f467446415e5c5443416f5b7a687455767b5a457a664872465445
  4559776a6b44697a61484f6242756959736372716e71665d47636952574d5b446f513f667c68756b6464696372515c5f
  704250566d5e656c705b4269457d63734548464e776a6176624858584864644942657d64473f597c58727c6a72795d62
  644a71666a53574d7d4c5f7a485465674162445d56747e4768784f477764674b7d7a5d533f5d7c684a71625177565b74
  4863434e494c7c7e435c787c656c7e767c697d5364776e47446f6c7c74465e6c755845596360777b416260495b475061
  75757c634f7b41434c4f5374725c4448767a4e416c61647c617152667d4a4e5672715870464476525747514e68714273
  535077665b75686c5f543f464a7775656c61467459666c765c4c6d48426567437a705e5f485d4a3f424d7a5e51503f4f
  634b5f6d79616e6b5c47747e40786f6f4b554b7d72447b7a69616675707466635d76726369646c6c565145585b645750
  5e6c537c7979456e7a66516a7e5b4b6764785240515977695b5b4f535e5a467540767d76446559714859746f4e637d41
  4c67666d5961564d4f546a627578404e5c45506952496e7a5a5f7c6f4b724c7663424c7b465c797974466e5f7253436c
  47746d477c4c4f44725c696c49495e63586e654d6e6345484d685b567a7263704760666945665a7748725d7373644775
  487066705e43407a596c436e6245504b6b645f725e4c7b6d594d4c6c5a7871637172784f45457d7b465041564a584c46
  447177646a50425740454b5d405d4e564e747b6662514453507b7b5545485f4c5b445a584b52725a7a6274707b537978
  7a6b405b4373585c4548435451615376637352797e705f5b6c694545487644766b56647e63734a467b50735b66514b69
  4b545774564d624b3f4946564b583f797d676b746e7e3f7d715f7e706c4c457a5b55686968727e675757496879645754
  43636d536a50575e5c4a777c466c5c4a75594b57574b58697a69747e5b4e4a5d6164765b6f6877796a3f5873725c415a
  5c746f6c7146546152706e536e604457415b5b777a636e60736162725b664e667b49727e4064686f78407953744d5240
  677c6e5856576f4e6041544f6c74427c775a4e4360445745587375464c5378796e436c4460446b6853724a5a4c665c78
  7367684f7353415f7369685a57725d41743f7972755c79507c58714545617e416f6648705a536b5a6a735a5544595259
  6a6877755d437254637c5d4153556357746164494d704e69496766754b4172637971696957755b43587b40755b517549
  5d6a6a75554c61596c4c7a4c5d677e71656d636f6f475d644a66595149444d686c3f59576873506e627e40626274467e
  6c52636650574847666a7e7b50617b4e54625f44586a486352586b7c5f607b4e72605b59594a59614f677253736f5846
  5f626952794c4d566a5d7e6b6d78785d744a62795a4467567a5a3f7d585c6776495d467a745d596863514b704463554d
  """)

pub const fair_288: List<u8> = from_hex("""
  475263517a5f7b575040535e3f797d76496a665b5b7c444f4b487a56524d697b4a53736e6b7c67497b754b426b6a444b
  71595f426750457b6f4b705c403f536b62665872755a56457769565943724144507c7e7a6b6d5a6440535a4f515e7440
  426a677a55534074496c62465060717c5a45764c45567d6c457463485b566668435541786840465c6b48624b516d496f
  6762636957707d5f727d666b7d5153534d537c62496446554e474e525c69563f5e675c4e7879566674693f7d7a6b635c
  4f6e4f476b4a6d6c664f6f7c7657654a785e527d3f4a4346624e656679604d60536b47604251525e6956564f63654261
  5169594f74516b43704c5a5a607e56446e58785f554d55516b764b3f405c414e684655657a755972444d736b5c7b3f79
  """)

pub const fair_287: List<u8> = from_hex("""
  5d5c5b7c4540514a7a6b4a5d525e62715a4149785f40485a77484568724372644b425b44454143604575614772657963
  6d727749745d76665759724f715b6f5b5b696f65746e4e5270524f5c6e4f647a415a6b5c6b7659515e4c766943597a44
  435b65686e645c715146424c78777b40574c61674579627d563f706256795a5168594244425d477a435a536d5d7d4847
  4f505379746d4f707e7e7c486555696e6e5c49615f626f43447764426d514360724b5c546d5951756e6761677c555d59
  574940594c717a445c44653f75545a4e7b527070516c7364554e50464176445c6a726a68726073717851696363677654
  5c6251577d78666e567b5b6b6e4350485d567b7763414949666554465c516b7377463f744d4a6a7c5e424f5540544f
  """)

pub const alternating_257: List<u8> = from_hex("""
  424178416455404b42494a61524f5c61425562695071587d6e7b687b56556a59664772417a5f7e5f4c417c41646f785d
  66777e557a6b56434e435e556c6562775e614c6960554e4d764d5c615c4d5c41605b46716c6176737a69765566495247
  72596e6d726b504d5e614263546b74437a63443f4a4f666f6a515a634e534e47485f7e715e717873487b6c4f4a57767d
  484f4a7778515e4364636c6d727d704f6e65786f5e69767d6a634a5d6a716a756c674259665d60514a4d627d6a615a6d
  4443543f6a5940456a6b7e5544576a4b6855745156596c435c634a3f747d6c795a617c656e496e6358515445725d5849
  7c6f624b6259504b48554a45486b566d42
  """)

pub const poor_warm_up: List<u8> = from_hex("""
  7c46494447757256794d627a4c7042444a6d564a764e5f5f63647d6f7b5d586f6e5e7351524b537d6c4e48505d5a3f3f
  4b5b487b6775516f5f666e46476c77494066425f567b517d796546416a5a61614f73625f5a5e6e4e6a583f776e7b5976
  6d736c545d4f5a5d6c6c6a576b5d58503f766a736f584b686f68735f536b655767673f7d5a54456d764e515174675678
  4c5d7b565f5e766b59596c746f4f686e685341696a78495c5b7858614c5950654d42714b6d7e5f51645f5a547674647e
  6e5e797a674e5a3f5c4755735f627c6b5b5a715d676f705e6a4567456a567b516f58526154586464724d65685e696f5e
  5e5f794a7d4e7b525775716f4f79567c7d5373754448515e7d77757e4167514754444e5f51546771595c7d6e54576f5b
  5b786f7e4d55565056524a4d3f79525664766f637e653f4b73427c5f71677753574d3f5462577a656f6c4a7a61774954
  4e4c694e43624a5f67665562747875696d3f3f795749767e7d5d4a707a42467c455b6b705f794d5a4c43514e5a747c4d
  7a45787e575c5e62754f7b7a674b775971524f43675d5c755e5d4b7c4e4641584a5e687d744c70726b7a3f7779546972
  65667b6e5d537245777b50617371446f477c49644b4a4a60733f7a4a5e5b6d53767e5c6d6c5d6f58757e7147695e416f
  4954486e6c4e5c7541507d7064573f7a704c677d6d65504b5d7d4f493f445f63
  """)

pub const alternating_300: List<u8> = from_hex("""
  585d545378494c5170715e6940556247647166454e73725f645d50476c5b5e75584b6a775e454c3f6a6962594e555a79
  54695a497e515665543f746570517479445570777261746f424d786b7e6f5a5758735c45726970735057463f60755e5d
  7c457a737c777853606d48557c4f4e456c6d50637c714c77746b4c7b625158715c617475484768474647426176434e71
  6a77767b6071506952697c575c594e6f40537c4f7a416a7b5675707748434a6f6e776849564b6c617463445774734c79
  563f4e4b486b565b445d444b7a6b76796e676e635a6d5e4366797e5d624352575a7b746b7045685f525b544b4c797649
  683f426d7a6b78654e476c7b786170517e5168577a4948794c5750715c4b526b7c5d605d743f66655c477c574c694c65
  645b40796a41466762435455
  """)

pub const oddly_named: List<u8> = from_hex("""
  744c3f56473f5a6f787d7874774d7249696551496d7841417e6f50455e585b416e5a6a7c435f46716656517a7d436050
  6e6a4442666d675978517b585a764b6b7a754441407554696e467d797b6569405a726e404e7478605c6c675b5070754f
  7258445f754e5f577a62577653725c67444766485d73437c7b4b7068475e54706143625d6e78434a6e624f5f675c4644
  7843556746575a44725e66797e61544348455141626b5c4c7267626d5c655c57545d644a4e6b7542695a4b5c3f564756
  4b4c4a645866465747727d4e6c48714978655849696f776d77406d616a4d606e774e636c3f73627e455b785971625b76
  46605e50753f517658445b4d66737d416652564a414a51425f64726f6d6a764274445e7279667d537777643f79747e6e
  426b6670594a52467757515d45654861465062726e7149615c5677456b5f716d4c59584c4a71607e444570763f794473
  7567745e474a754e4f4863505f3f724d6c64776671617073614a594f76565b3f5465655b4150576c593f6944796b4159
  6956637862545753605e7a4e65786a707556764e4674746c61415642705b6a6e7a4d4d64405a63667a59446c7b6c437e
  6b477859426867754655443f566d6a4c4d7c545068617a54506844557b79526875746f3f747b5c4e60526a4965595970
  6a4b5444757c6042704d5547705758565153635d706e4d605c4e5971774b4965486941505b7b46724755554e675f414d
  49707e59466a5e7973796b4a7168467e696a436e67723f6b7548696772545253746c7154664c4e77727d3f615c575d71
  69474b4f475f5c44674b5e66656e6e475f6c55726053476e
  """)
