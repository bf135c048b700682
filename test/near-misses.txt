1081454808810792960 368 awful
1109481462979733504 1310 awful
1110197972487080960 1487 awful
1163085514078099456 1169 awful
1176023605291024384 596 awful
1182421919876068352 980 awful
1248467257816365056 694 awful
1288275888901184512 1071 awful
1347712611500235776 960 awful
1375788895371247616 1063 awful
1504064193088434176 676 awful
1683265361453710336 505 awful
1757208628321782784 478 awful
1784750926200300544 442 awful
1804432150462590976 467 awful
1820159974011794432 645 awful
185864289359427584 745 awful
1950263967518927872 1076 awful
227301168376238080 836 awful
2300705410973551616 1444 awful
2388933921299466240 1420 awful
2429774838727747584 738 awful
2736168517033362432 1091 awful
2835222226101913600 1537 awful
2856537299674259456 999 awful
299754419438815232 652 awful
3047012202025293824 574 awful
3059681691533314048 386 awful
3159717349111669760 311 awful
3193619040395954176 780 awful
3247882840447150080 782 awful
3589780780307339264 796 awful
3650166037664975872 637 awful
3789705421565350912 604 awful
3797574567635205120 1506 awful
3890020225158865920 636 awful
3894383646890317824 920 awful
3968988576283003904 461 awful
4004876256727358464 863 awful
4035092566329781248 947 awful
4077997814010506240 345 awful
4198214111103205376 572 awful
4234600780989278208 892 awful
4330980807728861184 1116 awful
4449754700414297088 389 awful
4622687077062978560 862 awful
4655475160045118464 486 awful
4749542853258527744 477 awful
4793353733543311360 471 awful
4905644129290646528 1036 awful
4937212122801398784 544 awful
4947926776302524416 931 awful
5098248687534685184 949 awful
5159061961476568064 1746 awful
5222248687557097472 707 awful
5244618278124003328 682 awful
5459887080583758848 1260 awful
5875396723092322304 914 awful
6369739545607027712 586 awful
6542166498388028416 884 awful
6608397289932530688 443 awful
6727195548633819136 677 awful
6745787826660998144 901 awful
6811225104509204480 765 awful
6856805625867311104 692 awful
693442322995083264 635 awful
6941350233026892800 941 awful
7076719662317405184 726 awful
7385577518657441792 515 awful
7492904971464961024 553 awful
7586353755378622464 1150 awful
7593739392585559040 673 awful
7656816727056997376 751 awful
7667318453962354688 1270 awful
7686878408223229952 456 awful
7693431398499845120 735 awful
773578911984254976 492 awful
7770706955700667392 1168 awful
7790472485895043072 1135 awful
7879010839856705536 1033 awful
7904248255053586432 843 awful
7922235990813073408 382 awful
7957460134927671296 854 awful
8071002263560117248 318 awful
8103667931408027648 876 awful
8237042188815014912 983 awful
824902572811806720 1217 awful
832812439041990656 286 awful
8405749771660461056 858 awful
8478350716254019584 517 awful
8491618250183595008 963 awful
8521367143903036416 849 awful
8594359235462191104 1049 awful
8663481622106869760 426 awful
8859761253558279168 637 awful
892869656804346880 980 awful
903007777695590400 360 awful
9081692595462957056 452 awful
9125312254987358208 723 awful
9142581996764974080 949 awful
9162102246475983872 510 awful
9172068903958852608 1265 awful
926685027817147392 1017 awful
930206830108664832 1145 awful
1153325005844096000 1822 blurred
1244051488597211136 1031 blurred
1278239846286895104 3040 blurred
1424677067940056064 592 blurred
1485198029412585472 617 blurred
2010013888424732672 482 blurred
2106705397254144000 477 blurred
2142679700485540864 2626 blurred
2193610486128971776 597 blurred
2904177073614201856 798 blurred
2917140373985932288 1697 blurred
3015370501736982528 3061 blurred
3082504887459600384 432 blurred
3176469701350654976 568 blurred
3321015842388227072 1663 blurred
3493628424809863168 1036 blurred
3508275387144147968 890 blurred
3575667922018172928 1442 blurred
3669199800573290496 1181 blurred
367565449165374464 1449 blurred
3681519984321803264 614 blurred
4035120406221522944 1118 blurred
4457370966753564672 1917 blurred
461096129191225344 824 blurred
4718999505259303936 1247 blurred
4963106060561617920 1862 blurred
5230703631415702528 894 blurred
5557620000457543680 3351 blurred
5599477999535973376 816 blurred
5620241644928507904 775 blurred
5778997160386894848 411 blurred
5848736965353269248 2036 blurred
585720249397452800 533 blurred
5901068475500633088 2692 blurred
6151943739765870592 1516 blurred
635904086836912128 3852 blurred
6429030950006663168 1332 blurred
669588868828100608 2087 blurred
678227977529031680 1133 blurred
6971560103518342144 1080 blurred
7186782217431587840 1622 blurred
7303511169441134592 400 blurred
7350491836120548352 860 blurred
7410286315560758272 2288 blurred
7477704322273635328 655 blurred
7606944395897538560 1306 blurred
8005608788727451648 494 blurred
830187578666841088 1997 blurred
8310232137236615168 1375 blurred
8413934581064721408 1600 blurred
8445281793186367488 1642 blurred
8543772223811091456 2442 blurred
8816443506684555264 2998 blurred
8830467933615677440 2181 blurred
8985633971095543808 1667 blurred
9183417793652267008 2321 blurred
924876932948799488 636 blurred
969998335561314304 687 blurred
1047101438801002496 1208 cut short
1072626341509225472 1180 cut short
116155715173207040 2346 cut short
1483501872085358592 676 cut short
1643153117552944128 2599 cut short
1710487507897344000 3277 cut short
1800041683009102848 1965 cut short
1905246540719276032 2733 cut short
2085152832097336320 3228 cut short
2385512691468259328 1281 cut short
2451742381055605760 1781 cut short
2476188157766182912 1376 cut short
2645113618806175744 3873 cut short
2720532261273430016 624 cut short
3502939345931358208 1122 cut short
3523740994594097152 998 cut short
3568559742698022912 1934 cut short
4349350374404634624 1006 cut short
4409983095793261568 2967 cut short
4514342888011310080 425 cut short
4638665779576617984 1203 cut short
4772568817772589056 409 cut short
5011204165198895104 1995 cut short
5115431875380848640 2845 cut short
5248486376730132480 543 cut short
530709794638296064 468 cut short
5346440416892391424 1799 cut short
5410941111864208384 876 cut short
5421436713319264256 2547 cut short
549570088489564160 2498 cut short
5778943809565758464 3557 cut short
6030833194226936832 1500 cut short
6138075732167738368 3085 cut short
6147929213722126336 1341 cut short
6147987946794223616 2570 cut short
6241598590766751744 544 cut short
6275185471392247808 2246 cut short
6412706351393330176 881 cut short
6470224358541530112 649 cut short
6485138030295429120 2488 cut short
6486290150429710336 1311 cut short
6494673090056935424 2491 cut short
6526614519581218816 808 cut short
6788759200402088960 497 cut short
7028035460272516096 1399 cut short
7264893289078366208 2489 cut short
7302761378376101888 563 cut short
7890251903339128832 4538 cut short
7903010344422286336 2447 cut short
8011362367600476160 1519 cut short
8019089178868627456 1359 cut short
8181894231790061568 3272 cut short
8301382234946516992 442 cut short
8946144698986873856 2994 cut short
8982171081509402624 333 cut short
9194814733475600384 1166 cut short
8353672255635537920 3401 faded
1201419929313880064 5093 glaring
158869538018427904 2883 glaring
1714777424908974080 722 glaring
2063599315707185152 2611 glaring
2204772586506942464 1795 glaring
248895574154923008 612 glaring
2551522901313087488 636 glaring
2966539524250865664 783 glaring
3239182728088840192 1150 glaring
3254771894311455744 970 glaring
4282504466159384576 1359 glaring
4359619563137225728 860 glaring
4463528446821316608 4910 glaring
4469035453528508416 2271 glaring
4634462282485956608 1196 glaring
4955978859382042624 1149 glaring
5050844187868289024 1858 glaring
5121532780866983936 636 glaring
5366974568183207936 3487 glaring
5519267424543062016 2125 glaring
5585230158661024768 1106 glaring
577916338975244288 1377 glaring
6502126242884199424 1359 glaring
6633935586069236736 896 glaring
6663905645671982080 2017 glaring
7625475534539358208 641 glaring
7901950437882283008 2142 glaring
7999997984827549696 2868 glaring
8236646691832821760 756 glaring
8286637902167510016 3939 glaring
8312058185266147328 820 glaring
8334150822518393856 2331 glaring
8594897328351726592 654 glaring
8663143006993154048 2692 glaring
8783610002441254912 2203 glaring
8866884079721742336 3190 glaring
894948982432485376 4224 glaring
8959760136692632576 464 glaring
8964629513492018176 4438 glaring
9216650799259124736 1168 glaring
1009704415228772352 492 gouged
1018756072737930240 2126 gouged
1056232066011517952 4521 gouged
1063614907280775168 2894 gouged
1078984511947203584 4222 gouged
1100284636550072320 3040 gouged
1120817041042139136 478 gouged
1129326535402836992 1038 gouged
1135439335953846272 514 gouged
1145570579328452608 670 gouged
1200281259685270528 662 gouged
1219863593703488512 1735 gouged
1269098710689789952 2427 gouged
1301017887363924992 1510 gouged
1329434332895692800 2064 gouged
1397284619142099968 1409 gouged
1414642661503643648 402 gouged
1452201040672134144 3257 gouged
146909480147223552 550 gouged
1480100389113355264 758 gouged
1487033601232028672 696 gouged
1498374743357088768 4817 gouged
150802011634831360 2571 gouged
1527891302198502400 2513 gouged
1539813872887412736 1306 gouged
1565088915793915904 928 gouged
1601968338438795264 1693 gouged
1617226841843402752 453 gouged
1619592115974220800 768 gouged
1626986888054988800 721 gouged
1632579961749353472 1681 gouged
1702618111246757888 2821 gouged
1742298765135026176 477 gouged
1835643115064725504 780 gouged
1917328283226890240 743 gouged
192511130686279680 1549 gouged
1925719811846967296 1833 gouged
1937854016013566976 514 gouged
1944059387819108352 2040 gouged
1955952038605684736 454 gouged
1984462036734357504 2050 gouged
2030022224803086336 497 gouged
206271801621510144 1139 gouged
2085099716640108544 1794 gouged
2091084363117522944 513 gouged
2152453231460239360 1419 gouged
2167413222244952064 993 gouged
2182967294834158592 1125 gouged
2225591025457944576 642 gouged
224377006923069440 2697 gouged
2274701531484837888 435 gouged
2280537314520760320 3861 gouged
2355413783551099904 3005 gouged
239089839809985536 1085 gouged
242362631625027584 517 gouged
2439680458522438656 1766 gouged
2470694179244190720 2905 gouged
2600494659732312064 557 gouged
263382081297815552 613 gouged
2638452313723945984 1403 gouged
2666982008643510272 849 gouged
2720159532801758208 647 gouged
273023553580839936 1458 gouged
2748604582667673600 469 gouged
2759339616348785664 600 gouged
2770782313441920000 1479 gouged
2797123467676746752 3650 gouged
282147243646460928 2192 gouged
2842899831275906048 4803 gouged
2878043279770380288 1328 gouged
2950119963733888000 842 gouged
2992609873544264704 1881 gouged
3000352423000060928 460 gouged
3008141132570327040 785 gouged
3098290916582853632 3106 gouged
3155080193368267776 778 gouged
3161230066644113408 5208 gouged
3166301606795957248 1187 gouged
3202203298201484288 5169 gouged
3231901780220883968 705 gouged
3234838942092460032 1629 gouged
3264923420076316672 1378 gouged
326724273370437632 4439 gouged
3277809160166977536 1888 gouged
328845338006272000 4502 gouged
3320124954433893376 1895 gouged
3404633914229370880 3015 gouged
3426235922790296576 1977 gouged
343309371738309632 1098 gouged
3437188279994560512 1756 gouged
3468204230738423808 618 gouged
3476402744740384768 2039 gouged
3478778230562206720 1695 gouged
3493047456697918464 637 gouged
3534228926063523840 920 gouged
3572915637430354944 2859 gouged
363481250083427328 1934 gouged
3635012022068936704 1581 gouged
3643968437784351744 629 gouged
3679832613354018816 3683 gouged
370294873798325248 1025 gouged
3801025054990100480 4542 gouged
3818562941569999872 2034 gouged
3841306139052405760 750 gouged
384813403040414720 1493 gouged
3860685697107272704 945 gouged
3867634793264303104 3427 gouged
3869184990685149184 3334 gouged
391337877038953472 3463 gouged
3928860165706342400 1542 gouged
4001545882639837184 561 gouged
4103191409611261952 998 gouged
4117900152519197696 654 gouged
4125905361801917440 640 gouged
4135035303972249600 961 gouged
4147175662603867136 2331 gouged
415551014563986432 1459 gouged
4161114359076136960 1212 gouged
423367387560028160 1240 gouged
4275063034361316352 708 gouged
4318084347632983040 2264 gouged
4333231723599977472 438 gouged
4363452863454412800 2365 gouged
4363932597722450944 907 gouged
4516079055098889216 3374 gouged
4518838249705077760 827 gouged
4553367699393640448 1066 gouged
4560805829817308160 1668 gouged
4561667975403237376 2369 gouged
4586521667378374656 2499 gouged
4597111238126740480 2840 gouged
466282199867036672 725 gouged
4676487284152065024 3500 gouged
4703455651294769152 1807 gouged
4735924255679980544 1403 gouged
4779033592248698880 5073 gouged
4802543616076731392 738 gouged
4813608656599397376 640 gouged
4814295546601312256 1875 gouged
4817668967140769792 954 gouged
4849642859523039232 3771 gouged
4893757755261630464 1188 gouged
4901347892000596992 1143 gouged
4917056101527286784 439 gouged
4928399155228733440 2064 gouged
4979678330684426240 1964 gouged
4988152659370473472 3395 gouged
4991695231498018816 2266 gouged
5060853707363946496 488 gouged
5074660553040799744 1534 gouged
5098546610430785536 582 gouged
5117121953341318144 2592 gouged
5138797653189452800 1831 gouged
5140121990005047296 453 gouged
5142071962100840448 5188 gouged
5173621908727688192 555 gouged
5234105571684711424 1569 gouged
5264845221302576128 996 gouged
5265400911748324352 688 gouged
5280939308387391488 1650 gouged
5287057367491831808 1467 gouged
536168842726811648 4656 gouged
5376714390280799232 2582 gouged
5412660514135681024 1559 gouged
5429900095058548736 475 gouged
543399805023507456 3142 gouged
5438988554962733056 1766 gouged
5455617520467253248 3537 gouged
5456216269520122880 3288 gouged
5472133052423353344 2311 gouged
5485407579793475584 940 gouged
551167900282763264 1368 gouged
5516582151898733568 773 gouged
5578464937665431552 2276 gouged
5634518617121786880 733 gouged
5664096893292359680 1453 gouged
5680284016645004288 686 gouged
576611336600226816 577 gouged
5861811467656709120 2175 gouged
5895714401671968768 2364 gouged
595809729259918336 450 gouged
5964123583350299648 2949 gouged
6007255617789729792 592 gouged
6018835652331183104 1092 gouged
6021044833820913664 1358 gouged
6060249475287244800 651 gouged
6077997251999861760 526 gouged
6082644372426429440 911 gouged
6100757537584522240 3450 gouged
6114175857870518272 534 gouged
6192660273026196480 2996 gouged
6222271782497507328 704 gouged
6232865937422194688 646 gouged
6279075506709850112 5321 gouged
6281616689291264 726 gouged
6282214319007303680 4611 gouged
6337543174102494208 1857 gouged
6367542420482864128 680 gouged
6375673010729195520 2140 gouged
6389623346966775808 3104 gouged
6408618860525978624 1317 gouged
6465767036902393856 2406 gouged
6473523704697782272 3272 gouged
6545785777547064320 1932 gouged
6573647982857658368 2114 gouged
658807392990936064 1093 gouged
6599667177766595584 1126 gouged
6618236318299292672 2885 gouged
663514625961179136 1272 gouged
6635867028597492736 2176 gouged
6669244625377898496 3414 gouged
6695978790820907008 608 gouged
6697759443038703616 2022 gouged
6704221900609011712 1462 gouged
6714809548912565248 600 gouged
6749294996040631296 2889 gouged
6944475554226828288 1341 gouged
6985638139731695616 2572 gouged
7071030408391987200 3499 gouged
7123715410331326464 4747 gouged
7146537685758550016 949 gouged
7161172991068219392 2083 gouged
7184646544208391168 4083 gouged
7242218480929299456 1334 gouged
7268192610760069120 700 gouged
7282350051017324544 1749 gouged
7296375073536707584 2107 gouged
7362057534394525696 549 gouged
7391128191640390656 1165 gouged
7406780896698812416 1451 gouged
7413060134156754944 3850 gouged
7448723644405719040 1768 gouged
7452224053076564992 4503 gouged
7454685543711273984 601 gouged
7462737490268188672 2715 gouged
7468759943395088384 1228 gouged
7475524506650399744 844 gouged
7500357873092526080 2225 gouged
7516440434782092288 4894 gouged
7525065151568955392 788 gouged
7535125531369015296 573 gouged
7538227639167236096 1110 gouged
7609207450235976704 2449 gouged
7736325124430055424 1534 gouged
777619396033152000 510 gouged
7776296315591421952 1074 gouged
7777125618191115264 2866 gouged
7864998732771800064 982 gouged
7886911549855834112 2376 gouged
7890992717720778752 3589 gouged
7932024371698440192 518 gouged
794292238841500672 2698 gouged
7981962736142827520 659 gouged
7989003282981814272 5985 gouged
7996222198842620928 1777 gouged
810287890956972032 1649 gouged
8119336053808315392 358 gouged
8137273150571122688 1834 gouged
815719412261671936 589 gouged
8177032154802607104 2272 gouged
8201652965810540544 2450 gouged
8215591928038385664 1256 gouged
8247002330060508160 940 gouged
8290949464416055296 980 gouged
8337407382597395456 1340 gouged
8342475837657255936 1717 gouged
836577737396273152 507 gouged
8405661811858009088 1702 gouged
8411398053463241728 565 gouged
844358389810479104 681 gouged
8490962443034694656 3276 gouged
8492371930081707008 1948 gouged
8495344447323912192 2926 gouged
8509042137458289664 1414 gouged
85288506713282560 3040 gouged
8536947688413657088 757 gouged
8563198715736972288 3575 gouged
8583424453024157696 693 gouged
8589339791423401984 2500 gouged
8629837462673239040 2315 gouged
8730742648947106816 650 gouged
8759032804020989952 554 gouged
8776735778747872256 800 gouged
8819249525425528832 1430 gouged
8841504045995995136 3450 gouged
8875817833200706560 1679 gouged
8902485227637160960 495 gouged
9019949544797093888 1006 gouged
9022600970748069888 1315 gouged
9064376938281552896 2561 gouged
9071460714047238144 1753 gouged
9122034530981744640 845 gouged
9122744286855917568 774 gouged
937271475094093824 1022 gouged
940406220641912832 3010 gouged
952739208571188224 636 gouged
957395501193975808 596 gouged
965943613098076160 482 gouged
967873546305673216 757 gouged
969580195678128128 1064 gouged
987483389594681344 3861 gouged
749252190684434432 2123 jerky
7727247713751544832 1000 jerky
4757346350354625536 4183 lurching
4906737508575071232 4717 lurching
6111364274555873280 1782 lurching
6187807146894383104 1502 lurching
800473899440847872 2859 lurching
1039447168398218240 1570 near stop
106020304262497280 662 near stop
1156193091716626432 892 near stop
118117781709318144 754 near stop
118391322268747776 1846 near stop
124508599895510016 807 near stop
1247249817450744832 664 near stop
1256163026381531136 636 near stop
1285971197862189056 460 near stop
1294692959046611968 4135 near stop
1376864062517774336 951 near stop
1388593968791352320 571 near stop
1395201733168817152 2538 near stop
1426974707766753280 1333 near stop
1476123800850301952 5102 near stop
14964723360625664 3309 near stop
1501330891453745152 790 near stop
1651343235458796544 2110 near stop
1736783905128185856 1674 near stop
1765263437106396160 1460 near stop
1778662490241810432 2044 near stop
179355950602125312 1616 near stop
18006544145783808 4285 near stop
181064060051371008 3846 near stop
1840672514648859648 1216 near stop
1842799083782317056 1476 near stop
1845824713887499264 3222 near stop
1857024525635444736 2065 near stop
1951412953768308736 1776 near stop
1958557987079809024 3886 near stop
1988362643520920576 1725 near stop
1994949126165882880 1164 near stop
1998170200618416128 730 near stop
1999099590869344256 7020 near stop
2013023181818436608 1308 near stop
2042760280962556928 2945 near stop
2058289316912321536 4633 near stop
2069826981663946752 3143 near stop
2080609630978203648 2038 near stop
20928839323560960 786 near stop
2144096435689017344 1153 near stop
2163348752943052800 1462 near stop
2175568959895552 469 near stop
2228606515404539904 1099 near stop
2361939414854161408 1023 near stop
2387160926988281856 2132 near stop
2409425409674118144 681 near stop
2424435690289792000 482 near stop
2429092398490178560 4089 near stop
2480089421186041856 854 near stop
2481141923319052288 3223 near stop
2505911060536239104 589 near stop
2527094992131036160 644 near stop
2570168090395824128 3453 near stop
2580744516228535296 4740 near stop
2597159495856289792 4603 near stop
2623556529232240640 2190 near stop
2677391103353134080 1690 near stop
268969787875170304 1411 near stop
2706332653716631552 1771 near stop
2765249248407318528 4894 near stop
2803464242552347648 2660 near stop
2826464375340105728 1331 near stop
2861079607614861312 3691 near stop
2867630825552726016 3770 near stop
2875146012499817472 2010 near stop
2877797317360333824 1061 near stop
2921765565514476544 4750 near stop
2946990608695281664 713 near stop
2948994015908387840 568 near stop
2953044021727392768 3306 near stop
2964974372263436288 4040 near stop
3043781827831433216 4538 near stop
3051719619982628864 2172 near stop
3060329969243245568 1877 near stop
3064308412122094592 471 near stop
3097208591368358912 677 near stop
3204175275787350016 3817 near stop
3221033407564070912 5109 near stop
3244575924737550336 1224 near stop
3301592103115810816 1127 near stop
3314897716975772672 3402 near stop
334490866488937472 1465 near stop
3366655074050898944 1006 near stop
3376758786841892864 2548 near stop
3397489682162867200 1890 near stop
3400019582910342144 831 near stop
3417080248490816512 567 near stop
3468341988892731392 2434 near stop
3507809062245370880 724 near stop
3529746844316917760 845 near stop
353810914029724672 1768 near stop
358923834566679552 4270 near stop
3592856452611921920 2194 near stop
3598935611664384 559 near stop
3618740923170335744 2193 near stop
3639299724526371840 933 near stop
3683079269662935040 930 near stop
3710718330571045888 2663 near stop
3734131480596600832 3246 near stop
3758982238509410304 2453 near stop
3768255167731271680 535 near stop
3770793244420467712 2825 near stop
3824402186500183040 1104 near stop
3881701726184508416 1062 near stop
3893343885666277376 2031 near stop
3923161006647522304 542 near stop
3939691735640934400 3127 near stop
396342538238801920 557 near stop
3981263514709739520 4425 near stop
3993415317677002752 466 near stop
4030901361810552832 590 near stop
408140355729976320 2792 near stop
4121322327597623296 1412 near stop
4130637303702296576 2482 near stop
4146466667057486848 2180 near stop
4157245377491620864 901 near stop
4204294234141327360 2605 near stop
4212763533678839808 665 near stop
4260591745308101632 1210 near stop
4300897832632295424 2530 near stop
4347816783116639232 1091 near stop
4406158441908907008 3424 near stop
441939479221048320 477 near stop
4424696223486995456 1703 near stop
4454541386205435904 1124 near stop
4469339290179624960 2118 near stop
4479417261107993600 4212 near stop
4502101881488080896 2708 near stop
4523226407113445376 2940 near stop
4559386553064151040 1408 near stop
4588296046962111488 3375 near stop
4626789425710909440 1073 near stop
4787871349470511104 1969 near stop
4795977539914644480 1859 near stop
4804712345936591872 920 near stop
482750216260475904 3290 near stop
4854641587081615360 3711 near stop
4922878351760310272 1496 near stop
495133765361286144 495 near stop
5015581099137583104 1655 near stop
5051504472733841408 2570 near stop
5074643065588339712 961 near stop
5085863995009723392 4286 near stop
5165404393778840576 1458 near stop
5166657836363645952 2406 near stop
5169574596203294720 998 near stop
5183403050353609728 1452 near stop
5199083609120865280 3477 near stop
5208068148143895552 2690 near stop
5215174316980533248 1275 near stop
5242505575359067136 3799 near stop
5282450123913563136 1629 near stop
5320280342085904384 1175 near stop
5359402654318714880 528 near stop
5365932075897494528 2142 near stop
5476018699891462144 879 near stop
5502523971864158208 724 near stop
5505668454458125312 3910 near stop
551426658258768896 869 near stop
5514513264273225728 1544 near stop
5563927206740056064 4356 near stop
5632762245090466816 3430 near stop
5650436041628047360 1291 near stop
5660891587409995776 2305 near stop
5669340685222415360 2254 near stop
5679868601335399424 2494 near stop
5686670717330683904 2723 near stop
5693531419040663552 1649 near stop
5711848543813109760 2616 near stop
5712995420592804864 804 near stop
5801503994746972160 3588 near stop
5837116201480623104 2247 near stop
5856917260357783552 1672 near stop
5866074031604193280 2425 near stop
5891923502472127488 1671 near stop
5927095473290501120 3888 near stop
6027597478321682432 5369 near stop
602820689708918784 1268 near stop
6033719319895079936 1707 near stop
6049616979276884992 1518 near stop
6084502052112036864 2317 near stop
6113114704036436992 2178 near stop
612993121785881600 1434 near stop
6139803306925241344 1073 near stop
6180381206626530304 780 near stop
6184978627393021952 3206 near stop
6233152619980231680 3300 near stop
6236461025556401152 776 near stop
6272560505361070080 4548 near stop
6313207566663151616 995 near stop
6318322217770024960 2280 near stop
6378295598658587648 1311 near stop
6379164789253309440 1627 near stop
6410615454555019264 1718 near stop
6467359719816708096 2456 near stop
6483348438128619520 1066 near stop
6488106064634583040 3261 near stop
6488423748114888704 982 near stop
6521108989290997760 4984 near stop
6525237704059169792 1630 near stop
654312956746420224 1061 near stop
654614258635929600 2160 near stop
6566950161492373504 660 near stop
6606517295899398144 2218 near stop
6671430211633448960 521 near stop
6690849227937771520 3386 near stop
6770731083736724480 1087 near stop
6799843539965701120 1913 near stop
6823756057717169152 906 near stop
6850641182578796544 1144 near stop
6872916624185871360 941 near stop
6881213250021222400 5950 near stop
6881228586593286144 2882 near stop
693896759418938368 2115 near stop
6948869050781316096 612 near stop
6952465059544251392 533 near stop
6956959549348398080 691 near stop
6968230125389042688 4688 near stop
6978426229570174976 2118 near stop
6996716669113534464 581 near stop
7060945899800814592 3321 near stop
7144152423899454464 754 near stop
7144185906802521088 2407 near stop
7214939639562747904 1496 near stop
72268579522100224 2540 near stop
7293575299004081152 756 near stop
7312696578660874240 2107 near stop
7323743593219339264 3379 near stop
7327907061068610560 1591 near stop
7346194758845854720 2683 near stop
7358471890680018944 453 near stop
7406953059866166272 1900 near stop
7428638307623052288 3600 near stop
7472148158161887232 1014 near stop
7484010628233654272 1152 near stop
748733335898443776 3048 near stop
7494321742459585536 1303 near stop
7495092508966391808 2629 near stop
7507692606320602112 1983 near stop
7520328157432484864 526 near stop
7629358868646074368 3989 near stop
7658837868768934912 2572 near stop
7664619978799980544 819 near stop
7665815870687678464 1951 near stop
7711496224981403648 1067 near stop
773307063170660352 2206 near stop
773318083026619392 1617 near stop
7757248834816185344 642 near stop
7757695363834717184 4470 near stop
7781410515139649536 533 near stop
7868496890424313856 2677 near stop
7875116292193079296 918 near stop
8024711208919528448 4683 near stop
8133680798068017152 869 near stop
8175448152671936512 3189 near stop
8231473667983781888 792 near stop
8281781089075426304 4300 near stop
8292215499063900160 1050 near stop
8353971812735210496 2395 near stop
8382370522524515328 4105 near stop
8385143336758793216 1606 near stop
8385504404012582912 554 near stop
8389294172125360128 415 near stop
8393927800172391424 1666 near stop
8394701851512425472 608 near stop
8404149034354225152 1425 near stop
8410002956261911552 3926 near stop
8425958301850555392 1217 near stop
8430415993343781888 477 near stop
8508342909092207616 566 near stop
8551448215227125760 969 near stop
8565612432827055104 677 near stop
8586073367377781760 406 near stop
8607125182322481152 3562 near stop
8610518416009777152 5705 near stop
8668530161334678528 651 near stop
8673078857578540032 811 near stop
8678743280876771328 3333 near stop
8690595926583109632 1457 near stop
8695193730024299520 730 near stop
8716828738240156672 1065 near stop
8776278434006321152 1894 near stop
8787905446850850816 1331 near stop
8814228888671630336 780 near stop
8815271133713130496 2732 near stop
8822263925374792704 5572 near stop
8934133692869712896 2165 near stop
8963765013752808448 2085 near stop
897163009584832512 615 near stop
8995587652591455232 1116 near stop
9011764920575641600 982 near stop
9080129166825364480 6065 near stop
9171168544780858368 866 near stop
9196079035498060800 1231 near stop
9198040255320631296 7207 near stop
920537579163569152 1969 near stop
9220663586970750976 1163 near stop
961789233922502656 542 near stop
974709380263955456 905 near stop
2181186408870100992 724 noisy
3276932621337564160 915 noisy
3316316782412745728 751 noisy
4810563522928929792 737 noisy
5809349246264886272 1237 noisy
7905056987615250432 983 noisy
8504440904601919488 490 noisy
1001578274693838848 3218 pen line
1015110186051493888 1452 pen line
1153765094606456832 1112 pen line
1163121348388349952 2264 pen line
1174083748383470592 2124 pen line
1235146105568715776 1062 pen line
1253569831381540864 1274 pen line
1334775545896701952 1437 pen line
1354124823799638016 1174 pen line
1361907675781716992 1983 pen line
1388658557035522048 4188 pen line
1419502860962217984 780 pen line
1443830315359813632 1690 pen line
1613638068856793088 1892 pen line
1677655434986142720 612 pen line
1737935634216359936 878 pen line
1773569258711545856 533 pen line
1818225723367892992 819 pen line
1892492471280291840 2853 pen line
1924733876867677184 768 pen line
2043247190911310848 781 pen line
2046996192255035392 1888 pen line
2095835688022873088 1018 pen line
2136408943589684224 2795 pen line
2191792482698736640 3035 pen line
2219769868060821504 2111 pen line
2263549668980994048 966 pen line
2498513361503145984 3522 pen line
256059936620303360 1165 pen line
2879625040329023488 1732 pen line
293718356488010752 1367 pen line
2939299964928685056 2821 pen line
2985972529059078144 616 pen line
3257418462372025344 529 pen line
328684896457163776 601 pen line
3301464003333477376 1036 pen line
3389644693205215232 962 pen line
3392733429727842304 3851 pen line
3509981725307494400 915 pen line
3604953205646424064 4514 pen line
3810823635347511296 638 pen line
3811363884834696192 2872 pen line
3842553484977133568 2642 pen line
3916560420802148352 509 pen line
3931387811056804864 974 pen line
3940256457924238336 3920 pen line
400376837897588736 6501 pen line
4005828347879557120 2507 pen line
4091664312656214016 1833 pen line
4264048253308733440 1192 pen line
453761495585881088 3198 pen line
4539130925663774720 5299 pen line
4595755316562224128 983 pen line
479169215674247168 979 pen line
4853401346874251264 4697 pen line
4868908076856272896 923 pen line
4947156818706083840 489 pen line
4953994213998413824 827 pen line
4974317309370577920 926 pen line
5027814616576972800 722 pen line
5030987615372272640 2291 pen line
5033033594321491968 1072 pen line
5062215531331004416 756 pen line
5141118224415137792 634 pen line
5202640690863322112 763 pen line
5340061054520725504 3257 pen line
542969469163379712 623 pen line
5455063398662771712 2217 pen line
5467505166047063040 1077 pen line
5484061760033205248 3275 pen line
5530310410482230272 1178 pen line
5604501477327456256 2559 pen line
5747863436010695680 1460 pen line
5838810693992154112 722 pen line
5858361907067908096 1566 pen line
5962539086205854720 1188 pen line
5992769645664319488 2020 pen line
6015360731360696320 1110 pen line
6157986873338122240 948 pen line
6173146124706033664 3814 pen line
6229146230059300864 489 pen line
6242322883320325120 4305 pen line
6294932475709015040 2306 pen line
6402101217460202496 2337 pen line
642716819629531136 1775 pen line
6439133701312557056 478 pen line
6440291350746516480 1611 pen line
6529075982686284800 1323 pen line
6547652879824456704 503 pen line
6555855281878545408 919 pen line
6634207162168567808 497 pen line
6815528666749637632 774 pen line
6831431344820048896 3781 pen line
6848774162239459328 797 pen line
6909313963775144960 723 pen line
6946817138856846336 1828 pen line
6956867474294723584 2749 pen line
6958601534852827136 1798 pen line
703636695477843968 2843 pen line
7113062082364107776 2230 pen line
7236261675200224256 688 pen line
7312634216057909248 916 pen line
7328715059878039552 1603 pen line
7332115738016104448 882 pen line
7401691738709579776 1827 pen line
7484022350472803328 1280 pen line
7754917257484862464 3889 pen line
7757545774548491264 570 pen line
7792698085679795200 2500 pen line
7812999231335835648 597 pen line
7828642999275405312 3942 pen line
7841493918248276992 1186 pen line
7842219533091170304 1644 pen line
786855754509054976 854 pen line
789647174677486592 1427 pen line
7988665949175231488 1847 pen line
8045873804042620928 3573 pen line
8185718650313796608 552 pen line
8192845254115740672 3971 pen line
8197915480856793088 983 pen line
827166639540695040 505 pen line
844298821010657280 1572 pen line
8581804651544651776 2488 pen line
8618761216835365888 3047 pen line
8664512565215091712 1289 pen line
866603700093851648 542 pen line
8698314260561260544 1986 pen line
8751742965011547136 2679 pen line
8998129596534417408 5013 pen line
9072332049114020864 3233 pen line
1254160706599823360 1600 scuffed
1429882163926771712 1406 scuffed
2223547650920734720 3480 scuffed
2984694124561773568 830 scuffed
4812963470651168768 484 scuffed
5374893493343546368 3323 scuffed
5543449120990124032 846 scuffed
6015575952169891840 4726 scuffed
6488818500713708544 3626 scuffed
7286753943947980800 3927 scuffed
8374477389906350080 3165 scuffed
8518354533155768320 2867 scuffed
1093380632096954368 792 torn
11700243465955328 3189 torn
1182419964611248128 1112 torn
1284641275953849344 850 torn
134493592936427520 2813 torn
138286489669555200 1882 torn
1422970429499443200 2751 torn
1469456339637473280 888 torn
1482125782453824512 2229 torn
1535716237256644608 1588 torn
1628578677816527872 789 torn
1698619434317806592 753 torn
1702096543402783744 546 torn
1792641347627601920 505 torn
2011162908599970816 2022 torn
2098404275777946624 949 torn
212065662729162752 2219 torn
2207685167002595328 732 torn
2278588977845223424 1339 torn
2280062890244126720 1516 torn
2333272280412310528 2257 torn
2342934060883044352 2106 torn
2379672777162204160 1897 torn
242215361379050496 2507 torn
2433616732931139584 1052 torn
2531383373207989248 797 torn
279744712909398016 2563 torn
2807895222378606592 2698 torn
2865349191612303360 3201 torn
2901043453547839488 1886 torn
2911026806430749696 4743 torn
301107025339106304 4741 torn
3278844211524508672 534 torn
3327303648562658304 1895 torn
3328826970027518976 654 torn
3357152120568582144 781 torn
3436976443861832704 1043 torn
3448933681256687616 1806 torn
3538216861854946304 2401 torn
355042302818661376 2154 torn
356894722229458944 977 torn
3574422390726194176 1232 torn
3705978193872520192 5003 torn
3778351973231190016 4135 torn
3858550193365765120 1003 torn
3893061769844065280 1676 torn
3969724850555198464 757 torn
4016655336524511232 806 torn
4038431440601034752 440 torn
4131391834731371520 516 torn
4146084199741804544 1020 torn
4234160437924711424 598 torn
433078530324854784 1850 torn
4445962510561122304 1304 torn
447643083814608896 1428 torn
449944818163930112 2168 torn
4562237751714538496 2229 torn
4599591941859932160 1876 torn
4699614751801394176 615 torn
4726727120059180032 2261 torn
4953224401938153472 402 torn
4988232254388298752 964 torn
4992094277041917952 1591 torn
525487543032031232 382 torn
5358839660291459072 3720 torn
5475836937607749632 809 torn
5614885561911074816 634 torn
5752607483121126400 1370 torn
5764088947383649280 735 torn
5770728562873689088 3908 torn
5900749320855909376 1003 torn
6011190132429353984 1978 torn
6017555084771887104 646 torn
6035111670484760576 778 torn
6042460260708491264 1837 torn
6184951670743731200 678 torn
6193722665986317312 2440 torn
6295131210397151232 3575 torn
6503020355897166848 601 torn
655844237831839744 909 torn
6594484908507947008 1198 torn
6661510866940444672 801 torn
6693005206791280640 831 torn
6727453024413637632 3402 torn
6736236818240343040 1797 torn
6858907242469008384 2218 torn
6976344319302413312 696 torn
7007873946323133440 454 torn
7137721886601208832 3909 torn
7140299053607692288 2154 torn
7268552391678697472 811 torn
7272258508655105024 1522 torn
7294914865217649664 579 torn
7347827085079463936 4634 torn
7459481523262662656 651 torn
7535359491355567104 3782 torn
7678077018117774336 1386 torn
7682042617198487552 2292 torn
7750247007779294208 3927 torn
7761250777995635712 3835 torn
7773407235638435840 531 torn
7804570587243978752 1094 torn
7828392258603688960 942 torn
7899211837561901056 1572 torn
7953802048924436480 501 torn
795558127615936512 628 torn
8018775172819664896 1012 torn
8039441496726354944 1551 torn
8084658327404875776 561 torn
8324534532419326976 864 torn
8428942731398395904 1137 torn
8482434659310749696 1510 torn
8523537416080841728 589 torn
8557866999269798912 1297 torn
8722870363258511360 4527 torn
8723282366303482880 1480 torn
8724830493526267904 1516 torn
8741310021278855168 1951 torn
8805350804123310080 932 torn
891558355251154944 1975 torn
8932573784075879424 1039 torn
899280944229276672 1387 torn
9000278491087328256 3802 torn
9003284131528543232 2804 torn
900956240865574912 2517 torn
9039991217233203200 2821 torn
9074757987864970240 883 torn
1005315424924797952 1591 turning back
1057687075862283264 777 turning back
1123970663510877184 811 turning back
1156393795083853824 1630 turning back
1242107017996020736 4393 turning back
1243387633461609472 2423 turning back
1269868663077988352 1655 turning back
1278020117504509952 3602 turning back
1297354388763683840 1046 turning back
1311659771273453568 1115 turning back
1375700131796353024 2349 turning back
137857514242046976 1903 turning back
1395740867257133056 1051 turning back
1430077120595161088 1801 turning back
1437019225392711680 654 turning back
1438466885737939968 3159 turning back
1470901559553626112 584 turning back
1471329717987852288 1675 turning back
1478938378802442240 4328 turning back
1489961162450534400 850 turning back
1513480971658830848 1916 turning back
151974633045635072 4355 turning back
1529550132463690752 3904 turning back
1531507102613515264 2987 turning back
1549062826911879168 3104 turning back
1562118881137931264 1133 turning back
1595139204743988224 2744 turning back
1608194212360020992 2591 turning back
1640536503542802432 669 turning back
1642831516185097216 4616 turning back
1662835185831317504 2768 turning back
1759298999122234368 5167 turning back
1768036307532888064 470 turning back
1775667585062258688 2045 turning back
1780907323641607168 3461 turning back
1794553283328897024 1369 turning back
1795003717012767744 3896 turning back
1800049327554197504 1133 turning back
1831970539217054720 464 turning back
1833794783649913856 875 turning back
1844343036370112512 2514 turning back
184999318389147648 1146 turning back
1884514041432323072 1323 turning back
1902361664562366464 4949 turning back
1905100618107665408 633 turning back
1909573260771471360 3666 turning back
1927823941097416704 4617 turning back
2016106154475206656 1096 turning back
2038809954852368384 5766 turning back
206812006331703296 1997 turning back
2087494645960894464 1218 turning back
2102518951557280768 534 turning back
2133826526989018112 2703 turning back
2159163022623924224 3196 turning back
2168260702646219776 1268 turning back
217125357214987264 2420 turning back
2178742987660538880 3296 turning back
2184497553380588544 3537 turning back
2204102557419699200 3633 turning back
22459499160091648 1926 turning back
2270413642201754624 1012 turning back
2272870691324390400 1684 turning back
2346212555170890752 451 turning back
2355272736139348992 414 turning back
240918909319195648 5719 turning back
2432640544627809280 1375 turning back
2454055747778696192 618 turning back
2454226061246372864 875 turning back
2487181956726236160 436 turning back
2526516574888464384 780 turning back
253249487544011776 2760 turning back
2539943496106733568 495 turning back
2543327823066327040 1004 turning back
2570052101443822592 593 turning back
2570778773693957120 2766 turning back
2593055206188600320 546 turning back
260532117791112192 971 turning back
2655641587156273152 2013 turning back
2805026628799543296 4243 turning back
2811211394430010368 4336 turning back
2936472377898652672 1512 turning back
2968747586680271872 572 turning back
2976586632232016896 2301 turning back
3001687530280246272 650 turning back
3014244755558421504 3333 turning back
3032397616923259904 1302 turning back
3100795954439755776 2082 turning back
3114781017401910272 2151 turning back
316422968319210496 628 turning back
3167408754844990464 1391 turning back
3207326338666615808 1986 turning back
3238954810051336192 1610 turning back
3254510818021812224 1017 turning back
3302325580277373952 1625 turning back
3314497640521300992 3407 turning back
3352057128099662848 1640 turning back
3364587232449546240 3067 turning back
3427779093961965568 1134 turning back
3478460072963176448 3535 turning back
349942933363229696 2225 turning back
3510991702085361664 423 turning back
3559465193463962624 2904 turning back
3567922503823206400 2071 turning back
357146159325528064 1273 turning back
3590341957390185472 2663 turning back
3593483497544680448 836 turning back
3604448454781521920 1765 turning back
3636144021656459264 4743 turning back
3636928952966839296 2512 turning back
3646014682912796672 4371 turning back
3646498781133603840 5631 turning back
3664849438379752448 667 turning back
3690817134407598080 1925 turning back
3714047045058677760 1626 turning back
3734005357957935104 4294 turning back
3873186431113957376 1065 turning back
3923326541275009024 4379 turning back
3947435393789286400 3342 turning back
3977803350044417024 3038 turning back
4031873014831395840 1861 turning back
4060735410297675776 845 turning back
4069634090630700032 2064 turning back
4074838155121898496 935 turning back
4087383732614026240 2598 turning back
4095438801167032320 918 turning back
4112448831202680832 3538 turning back
4123722725597504512 871 turning back
4134151876446826496 3364 turning back
4146853288055261184 1776 turning back
4159368174254824448 1291 turning back
4203631968364355584 1275 turning back
4246293332630919168 2005 turning back
4263247732118850560 3302 turning back
4336674734614635520 2867 turning back
4351306202531586048 1451 turning back
4415066999009916928 1573 turning back
4419841973779495936 966 turning back
4436386923665293312 4774 turning back
44376015130053632 3152 turning back
4444688813126333440 3000 turning back
4449707222388777984 3048 turning back
4543735312343463936 4639 turning back
4550943347701489664 992 turning back
4557006037326152704 2604 turning back
4572466630517063680 3996 turning back
4591881684735191040 654 turning back
4602571842804373504 1858 turning back
4611584860348361728 1712 turning back
4613541407642407936 2597 turning back
4625554581051151360 2276 turning back
4628985133712117760 2204 turning back
4668502989019287552 4465 turning back
4669699334355381248 4206 turning back
4715759238391968768 718 turning back
4722151541268116480 1424 turning back
4744688647441452032 985 turning back
4751280297124325376 774 turning back
4791130773852888064 2069 turning back
4838022052644882432 873 turning back
4867641131873468416 2500 turning back
4869584136553825280 770 turning back
4938154447288833024 625 turning back
495041211687841792 2085 turning back
4963875598934747136 2774 turning back
4967139826040259584 1550 turning back
4984737253789077504 818 turning back
5004568921775109120 2035 turning back
5019698956586362880 2824 turning back
5020274863053742080 1350 turning back
5026261455058945024 862 turning back
5096549907662301184 1092 turning back
5107203883305509888 838 turning back
512947705593489408 1933 turning back
5135163136875462656 1473 turning back
5178291575284446208 1331 turning back
520154958952791040 2352 turning back
5236852422034134016 2000 turning back
526221892137884672 2430 turning back
5286701777839917056 997 turning back
5299425739781629952 510 turning back
5308111848444813312 3329 turning back
5317968021937982464 764 turning back
5366913496360931328 764 turning back
5382100495087735808 1705 turning back
5397238764613785600 523 turning back
5467924650092460032 868 turning back
5593323235861167104 4283 turning back
5625788085451066368 1385 turning back
5636813704766340096 971 turning back
5687666843609003008 1737 turning back
569926666407832576 3550 turning back
576146848582630400 3633 turning back
5783726749024821248 2062 turning back
5805867045898895360 2011 turning back
581494287162227712 4063 turning back
5874137230426776576 1856 turning back
5925067391696051200 1991 turning back
595399467100765184 3194 turning back
5963939449472527360 668 turning back
5971516514039518208 429 turning back
5973492662229977088 1936 turning back
5991645064970496000 2675 turning back
599629431740035072 2364 turning back
5999861433118408704 679 turning back
6087406587986894848 700 turning back
6088782630083414016 4513 turning back
6102401788159075328 877 turning back
6113415441634690048 714 turning back
6192094507925439488 781 turning back
6194556912808662016 3179 turning back
6198759408134891520 3951 turning back
6244005368740711424 3725 turning back
6264634433001780224 605 turning back
628575404758567936 4303 turning back
6303387439557875712 2897 turning back
6411620434464174080 425 turning back
6447271619591951360 2291 turning back
6455371193184909312 403 turning back
6476002135193404416 1700 turning back
6490674213302138880 1102 turning back
6526251392600228864 2907 turning back
6547544756010780672 2855 turning back
6575228767598643200 1158 turning back
6662841292861983744 698 turning back
6664422004804646912 712 turning back
6672596118760731648 4866 turning back
6703005105268354048 796 turning back
6723772071124484096 4547 turning back
6763407608479249408 4684 turning back
6802310821296043008 960 turning back
6804899128910232576 1392 turning back
6826625592271163392 1777 turning back
6834112322006909952 2905 turning back
6834525701333176320 666 turning back
6883748178421454848 586 turning back
6888458555878883328 1491 turning back
6895959712136299520 681 turning back
6931372209844176896 2083 turning back
6940065093360321536 1644 turning back
6942690174097754112 2770 turning back
6948432749619435520 1977 turning back
695389758137729024 4367 turning back
6966920762047545344 1016 turning back
7114604776159016960 1978 turning back
712873289904794624 973 turning back
7141521013289848832 3111 turning back
7156967419491510272 1376 turning back
7165294143924876288 1146 turning back
7183831370472645632 681 turning back
7261550073723492352 1503 turning back
7261909499120686080 841 turning back
7289934933916482560 523 turning back
7308545382069109760 4205 turning back
7343809786703909888 1091 turning back
7351683416428130304 3103 turning back
7354813627947295744 615 turning back
7363423579839749120 530 turning back
737700080562669568 3944 turning back
7412316818595862528 1356 turning back
7433503184893623296 2065 turning back
7542867118204465152 765 turning back
7566571982383905792 5684 turning back
7588952431419148288 2006 turning back
7612313648181652480 793 turning back
7669431647895315456 935 turning back
7687799610545805312 3624 turning back
7695803666393976832 2242 turning back
7697374354803352576 2341 turning back
7728150375600834560 2407 turning back
7744022781563086848 1790 turning back
7749020553239173120 1630 turning back
7779258891224178688 671 turning back
7786857333736882176 3904 turning back
7825254760599411712 1131 turning back
7826073772536417280 865 turning back
7861534306020245504 3955 turning back
7891224544460836864 1307 turning back
7910094336519651328 1731 turning back
7933357954603638784 1501 turning back
7946173061857659904 5472 turning back
7955817994390213632 4987 turning back
800904419303998464 5916 turning back
816742646785596416 1675 turning back
81805040961613824 1652 turning back
8182259001928091648 2107 turning back
8305950648287028224 1494 turning back
8328612283039932416 661 turning back
8348605595018366976 571 turning back
8357243912435209216 1654 turning back
8365772015290123264 565 turning back
8383224502878623744 1603 turning back
8404176014149896192 2210 turning back
8422412264247583744 2214 turning back
8422447045673896960 2800 turning back
8427238700260495360 498 turning back
8434440347791278080 4352 turning back
8441918359928975360 1319 turning back
8461433875305165824 3443 turning back
8465618909302242304 7201 turning back
8474631509113145344 598 turning back
8480445884294815744 1588 turning back
8481444773559511040 603 turning back
8501066265952236544 835 turning back
8505767650704247808 2435 turning back
8522316712770583552 2512 turning back
8529615352906813440 3671 turning back
8531208067652649984 1176 turning back
8536264254798678016 1523 turning back
8563248900267443200 4781 turning back
8593605609048282112 537 turning back
8612241151953245184 2820 turning back
8612559162062022656 2381 turning back
8648237367249475584 1660 turning back
865226424254746624 557 turning back
8658601239006112768 616 turning back
8711720195366266880 680 turning back
8822877953625179136 1885 turning back
8827692109260593152 454 turning back
88362532634625024 2424 turning back
8926383615961163776 1601 turning back
895864780107567104 1445 turning back
8996153004534349824 1717 turning back
9039870195204777984 2993 turning back
904039323939311616 2885 turning back
9046697545495246848 1670 turning back
9046980390388638720 1675 turning back
9091176374777329664 1577 turning back
9109814377517135872 864 turning back
911894744316880896 3283 turning back
9130949892341007360 1551 turning back
9152886360306684928 1627 turning back
9158574465294028800 643 turning back
9160914669454659584 892 turning back
9183975437917838336 3110 turning back
9194628763634515968 1425 turning back
950513970976993280 667 turning back
978282474723002368 2145 turning back
983195624711902208 1686 turning back
986444033141362688 3809 turning back
989810324131494912 893 turning back
6428399124731645952 612 unfocused
