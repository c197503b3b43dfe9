Name,Role,Screen time
Ingrid Solberg,Harbor pilot,8
Mateo Quispe,Net mender,4.4
Li Wei,Chef,3.2
Priya Raghunathan,Director of coastal research,3
Tomás Ó Briain,Lighthouse keeper,6
Noor Haddad,Ferry captain,5
Dr. Maximiliane von Hohenberg-Wolkenstein-Rodenegg,Oceanographer,9
Kwame Boateng,Boatbuilder,5.6
Yuki Tanabe,Seaweed farmer,4.8
Sam Cole,Deckhand,1.2
Élodie Marchand,Fish auctioneer,6.4
Oleksandr Hrytsenko,Crane operator,5.2
Hana Novák,Lifeboat volunteer,4
Rafael Duarte,Sailmaker,7.2
Aroha Ngata,Reef ranger,4.4
Callum Reid,Oyster grower,3.6
Nguyễn Thị Mai,Market trader,5
Gustav Lindqvist,Icebreaker engineer,10
Zainab Bello,Customs officer,4.2
Marguerite Delacroix-Whitfield,"Chair, Friends of the Old Harbor",4.4
Ivo Petrov,Diver,3
Fatima Zahra Idrissi,Hydrographer,6.8
Ben Ashworth,Retired trawlerman,5.4
Sigrún Jónsdóttir,Weather forecaster,6
Diego Fuentes,Ice plant manager,4.6
Mele Tuipulotu,Rowing coach,4
Arjun Nair,Tide modeler,3.8
Wren Halloran,Seabird counter,12
Chiara Bellini,Museum curator,5
Tariq Mansour,Tugboat mate,00:00:04:10
Eleni Papadaki,Sponge diver,4.8
Jonas Weber,Radio operator,120f
Thandiwe Dlamini,Port economist,5.8
Paavo Rantanen,Dredger captain,4.2
Lucía Herrera,Swimming teacher,6.2
Min-jun Seo,Naval architect,4.4
Odile Kaboré,Smokehouse owner,5
Finn MacAskill,Creel fisher,3.6
Ayşe Demir,Harbor master,7.6
Jo Park,Student,2.8
