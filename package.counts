@./agenda
=Agenda_cancel#3965b5c1 4f99c18e 131072 2a3280
=Agenda_earliest#9c85ca4c cbb3154d 131072 cacd80
=Agenda_set#91b9a9fa f1831548 262144 3e23801b74876daf87000183000186dbd387cacd80
=Agenda_time_of#3b5f74f2 da3379fe 16384 dd3c80
@./bench/kernel
=Kernel_act#b2591ce7 c89c94ea 33554432 89788041637e585b7e00017e030a7a000080000001
=Kernel_expire#d0c4142b f714203d 2097152 4de08084f27baf207b599b7b10dd01253e013e807b15837b00007b000001000001000080
=Kernel_poll_a_spinner#0a0260bc bbc02101 33554432 abc3805c3f80514c80b7c17faf207f599b7f10dd01253e0143af7f000001000001000080000056
=Kernel_release#1065a1da c1e7be3a 16777216 9e6580a17780af2080a85180585b7eabc380cf357eb2a97e00007e000001000001
=Kernel_request#5f26a72f a490792a 16777216 abc380f0ea804e747e909d80af20805dc280000001000001
=Kernel_wake#5fbe5464 a2cd7a5f 16777216 5aaf80af2080599b8010dd7e253e7e30fd80000001000001
=run#3ec494f8 0a802c97 1 0d2f801b749b3a349b0001801b748c25c18c43af801b749b25c19b0001801b748ce8fb8c00018a64e08abb348c0001801b74b2faedb2d15ab1585bb0585bb04aa9b2e8c4aa0001b2000080
@./bench/workloads
=any_hold#818e4b1e c938dc93 524288 3e8080585b80000080
=any_lock#ca13a845 b29a103d 524288 3e80802a327e2a327e
=mixed#4056addb ade17bdf 2 1181801b748c28508c0001801b749903f499000080
=request#d2726771 9053e837 524288 3e80802a3279000080
=script_body#939c4833 3ca371d5 8192 0001801b748c55f58c585b85cd498c6b3485acbb8c585b7e00018c000080
@./chain
=Chain_first#eff77e27 c4aa7cc0 33554432 10dd8000007b3f527f
=Chain_starts_with#8091aa9d 7b963a6b 16777216 4f9980
@./program
=Compiler_add#7fae1961 00000000 1048576 000080
=Compiler_add_operand#2a33f46e bc83eb4c 131072 b11e80
=Compiler_add_repeat#e7f132fd c0a0f503 8192 abc380f5788010dd80cb1001000101585b0100000143af801b7484c64183000080000001
=Compiler_add_section#c30a6dbf ad7329c3 524288 abc3801b7480585b805c250100028000000110dd8000018000017982518043af79abc3801b7480f0808000010110dd801af97930fd80000001000001
=Compiler_add_steps#37e10fac 14460536 524288 0001801b7484000683585b82ba8a72abc380000180000001abc379000179000001abc374000174bb3483000001000001000080
=Compiler_add_work#5da9278e 28a29576 1048576 10dd80469e80cbef801b7472ba8a72000172000080
=Compiler_compile#c185ac3f 6f62fd25 8192 abc38030fd80000001
=Instruction_new#fde018ef d63ee1eb 1048576 11c080
=Program_pass_pause#dd5074e0 321a88db 32768 7b4580
=Program_return_to_unlock#661c2559 78e9e6fb 131072 70f680b78280000001
=Program_run_local#b9e264a4 068f359e 131072 fa6f807b457e68a27ef12a7eb7827e00000111d378
=Program_skip_section#f004aabb b1c21735 32768 c3f6802b3780000001
=Program_timeout#04c77b23 705c6064 2097152 fa6f80acdd79000080
=compile#9c58c9cd a24ea405 2 585b801b748cabc38c00000110dd8c909d01000001dead8c0001801b7499d15a99000101abc39900019900010110dd99bb349900010100018010dd80000080000001
@./report
=LockReport_cells#2f183199 6acc9598 128 c93b801b7487c641872a3280
@./simulator
=SimulatedLock_new#b76b8a10 728d5e0e 128 9f7f8095b88000010110dd8010dd80000101dfb48095b88000010110dd800001800001019f7f8095b88000010110dd800001800001012a3280000001
=Simulation_cancel_timer#bc5cab6c 59460d69 131072 8251809ca480000080
=Simulation_contend#d21791c1 3300a2d7 1048576 6e5780cad9804e7480909d80af2080551580825101000001000001cad9800001802bf7800001017c148010dd80000180000101af2080000180c93b731b747348bd6f26436f00016f2bf76f0001017c146f10dd6f00016f000101af206fcad96f88116f000001585b6400016f000001c93b7390908054c87900017900010100018010dd80000280bb017dabc38000018000010110dd7910dd7982510100010100010110dd7982517900017900017900018000010110dd80000080000001000001000001000001
=Simulation_cut_spell#f78b457f f5b1b984 131072 5c0e8084b980f0808000010110dd80db23801b7486d4d486000080000001000001
=Simulation_dispatch#dfebdc77 89b07dc7 131072 4de080abc380000180000001909d77af20779486771b747dd4d47d000177000080000001
=Simulation_fire_timer#8decd85d 7f1e4d82 65536 d15a80000001c2f8806d5a7e9e0e75585b7eabc380000080000001
=Simulation_hand_over#0b0839cc a5e73ef4 1048576 c59980c1808032bb8072778084b980f0808000010110dd80516280abc380000180000001a08c5d1b7463d4d46300015d000180000001000001abc379000179d26080cad9800001804113800001017c148010dd80000180000101af208000017fc93b7b1b747f48bd7e26437e00017e2bf77e0001017c147e10dd7e00017e000101af207ecad97e88117e000001585b7300017e000001c93b7b000180000176af207b5fd47a000176000180514c82abc38000018000010100018010dd80000080000001000001000001000001
=Simulation_inherit#88f841a5 391bee19 1048576 6e57800001010002804039010001804de080585b7890378000018010dd8000017e00017e10dd8000017100018070f680000101bb348010dd80e1268064d98000000100010110dd809a438054c880477e809e0e016c5880af2080ce03801b7486d4d48600018000000170f668000101f02268af2068ce03681b746ed4d46e00016810dd8000018000010100000100010110dd80000080000001
=Simulation_into_report#a5a3feae 9f55f7e7 2 0001801b7499abc399fc7201bb349910dd800001801b748f4dbe8fe6aa801b748a22738a0001801b748cc5698c000080000001
=Simulation_new#9bec36bd 99bac88b 2 abc380dbd3801b74972273970001801b7499e332990001801b748cdeaf8cbb348c000001b29980000001
=Simulation_record#8bae347b 1b12364b 8388608 000280000101000080
=Simulation_resume#182e5e32 f584e6c1 524288 e66080cad975585b74c81b6e00006e0000016e57806e578010dd80abc368000168000001cad980d8a380af2080599b8010dd01253e01abc38082510100010100010194df8000018000010110dd80000180000080000001000001000001000001abc375000075000001
=Simulation_resume_work#f128d212 dc84b5fd 131072 b66b8054c881477e819e0e7e6c5880af2080ce03801b7486d4d48600018000000170f66e000101f0226eaf206ece036e1b7474d4d47300016e10dd80000080000001000001
=Simulation_run_to_end#2ea8ba87 3f52246e 2 0001804479ab0e3aab3568ab6b93aa585ba1cad9aaabc3a70001a700010163a0a9ca22a90001a910dda90001a20001a810dda900019e0001a870f6a9000101bb34a910dda9e126a964d9a900000100010110dda9461ca9d905a80002a8b996a81b74aed4d4ae0001a80001a10002a90001a8cad9a14e7401909da1af20a1e1c6a154c8a1477ea19e0e018153a11b74a7d4d4a60001a170f694000101895b941b749ad4d49900019410dda10001a100010100000100010110dda90001a900010110ddaa0001aa000101000001cd34a83323a710dda716d9a7a177a7af20a7dd9ba7af29a710dda4253e017479a409a1a70001a40001a7ea07a7390fa7abc3a7abc3a70001a7000101cad9a387a7a73898a754c8a8477ea89e0e9e6c58a7af20a7ce03a71b74add4d4ad0001a700000170f69a000101f0229aaf209ace039a1b74a0d4d49f00019a10dda70001a700010110dda70001a700010100000100000100000100000100000100000168309fabc39c00019c000101cd349d5b559c00019c0001016e579900000150c99900019900019d00019f0001a80001ab00010110ddab0001ab00010110dda6abc3a10001a100010110dda6d333a484b9a4f080a400010110dda40001a4000001000001abc3a60001a600010110ddab0001ab00010110dd9f000180abc39f00019f00010110ddab0002ab0001ab000080000001
=Simulation_set_timer#e60a8cc2 ab7a79f3 131072 f36f80
=Simulation_sleep#5fd00f2d 0a06f0a0 1048576 4de080000080000001
=Simulation_spin_or_sleep#6e7ba0b0 694097cc 2097152 00028000027e64d601000101bb340110dd01909d01af2001ce03011b7401d4d4015a3d01000001000101909d7eaf207ef4b87e00017ecb107ef0807d000278000178a1147e7d970100027edafb7e000101bb347e10dd7e00017ea8527e72c17e1b7484d4d48300017e00000100010110dd7e00017e00010110dd7e00007e00000100000100000156b87e8e3f7e00007e000001000001
=Simulation_start#a49c637c 321d7092 8192 c0d480abc3760001760000019e0e80000080
=Simulation_start_slice#007edee6 efe26d0b 1048576 cd1b80
=Simulation_start_tasks#2cf8b344 41a2a01a 2 0001801b7499deaf99bb3499000001000080
=Simulation_switch_in#d034e79b bba792c0 1048576 c3f280000101bb348010dd80d635800002806e578010dd80abc3790000790000011b747fd8a37faf207f4d897f10dd7fcad97f26437f00017f2bf77f0001017c147f10dd7f00017f000101af207f10dd7fd2607f10dd7f00017fcb107ff0807f0002010001017d977f00000100000100000100027fc93b7f00027f909d7faf207fe7267f00017fcb107ff0807f00020100010101397f7d970100027fdafb7f000101bb347f10dd7f00017fa8527fd0ca7f1b7485d4d48500017f00000100010110dd7f00007f000001000001000001000001000178909d78af2078ce03781b747fd4d47e000078000001abc378000078000001000001
=Simulation_switch_out#cf7127f0 d9593fa9 1048576 5e988010dd800001745de07877b477c93b7470f680000101bb348010dd806e57801b7480909d80af20809486801b7486d4d485000180000001909d78af2078ce03781b747fd4d47e000178000080000001000001
=Simulation_time_out#fd4e68e7 7526de7b 32768 3ef880af2080599b8010dd72253e723e8080aef080000180000172cad9800001802bf7800001017c148010dd80000180000101af2080000180c93b741b747548bd73cedf730001732bf7730001017c147310dd73000173000101af2073cad973881173000001585b01000173000001c93b74997b80bcf080000001000072000001000001
=Simulation_undo_booking#9e82be29 befd22e8 131072 aa4f804e7401909d80af2080a3ec80af2080ce03801b7486d4d486000080000001000001
=Simulation_waits_for_itself#fcfa47ed 608316ef 262144 40398010dd80b36277000176c93b740001800002800001761b74784de078cd497600005f6e577610dd76000001bb3476000001000076000001000080
=Simulation_wake#b45264d5 321ae99e 1048576 5c3f807a9880631680b8e880000080000001485d781b747ed4d47e000078baeb78000075
@./spinning
=average_with#dbdec24a 2febc93e 16777216 96c88095b87010dd8054c8801b747d424376dbd380f9e58000005f
=should_spin#0d59e3df e9babd68 67108864 0002802bf7800001017c148010dd80000180000101af20801b747ff62c7f00007d
=time_to_cutoff#768bed87 5256f8e2 1048576 69be80
@./spinsleep
=Mutex_clusters#750ffff0 4f99c18e 33554432 2a3280
=Mutex_lock#7a132868 6e43d43f 16777216 10dd8000007e01147e10dd015c3f01769601000101cb100199c70177b401b1760100000100000100017e00027e000001cad97ec93b0110dd7e11a27e00017ecad97e4b867e00017ecb107ef0807e0002010001013e807e10dd7877b401c93b7810dd7e93a27effa17ecad97ebf4801c93b0100017e00007e000001000001000001000001
=Mutex_lock#e65c9c5b 6e43d43f 1048576 10dd8000007b01147f10dd015c3f01769601000101cb100199c70177b401b1760100000100000100017f00027f000001cad97fc93b0110dd7f11a27f00017fcad97f4b867f00017fcb107ff0807f0002790001793e807f10dd7d77b401c93b7d10dd7e93a27effa17ecad97ebf4801c93b0100017e00007f000001000001000001000001
=Mutex_lock_term#7a132868 2bcbf840 33554432 909d80af2080ce3280000001
=Mutex_lock_term#e65c9c5b 2bcbf840 2097152 909d80af2080ce3280000001
=Mutex_most_overtaken#32f23499 00000000 1048576 000080
=Mutex_next_to_wake#c64476a0 e072afcb 16777216 10dd80cb108000017c10dd7f5c3f7f253e01909d7f000101514c7f00017f6e578100017ecad98000017b00017900017f10dd7f10dd7e00017ecad97ec8a67e00017ecb107ef0807e0002010001013e807e00017a000001000001abc37f00017f6e578600017fcad98600010100010110dd7f10dd7f00017fcad97fc8a67f00017fcb107ff0807f0002010001013e807f00017d00017c00000100000100010110dd80527a7e00007e000001
=Mutex_next_to_wake#d528fc1b e072afcb 2097152 10dd80cb107f00017e10dd7e5c3f7e253e76909d7e000101514c7e00017e6e577f00017ccad97e00017a00017b00017e10dd7e10dd7c00017ccad97cc8a67c00017ccb107cf0807500027c00017c3e807c00017b000001000001abc37e00017e6e578200017ecad98200010100010110dd7e10dd7e00017ecad97ec8a67e00017dcb107ef0807600027d00017d3e807e00017d00017a00000100000100010110dd80527a7e00007e000001
=Mutex_overtakes_left#caaba96a 05e73ae0 2097152 871c80
=Mutex_poll#07d952be 1e8d2586 33554432 10dd8010dd8010dd7b00010100027bc93b0100017b00007b10dd7f10dd015c3f01769601000101cb100199c70170f601ffa101000001b1760100000100000100017f00027f000001cad97fc93b7f10dd7f0f4f7f00017fcad97fc8a67f00017fcb107ff0807f0002010001013e807f10dd7f70f601ffa101000001c93b7f10dd7693a276ffa176cad976bf4876c93b7600017600007f000001000001000001000001
=Mutex_poll#5ecc2c71 1e8d2586 524288 10dd8010dd8010dd01000101000201c93b0100010100000110dd8010dd015c3f01769601000101cb100199c70170f601ffa101000001b17601000001000001000180000280000001cad980c93b8010dd800f4f80000180cad980c8a68000017fcb1080f0808000027a00017a3e808010dd7e70f601ffa101000001c93b7e10dd7e93a27effa17ecad97ebf487dc93b7700017e000080000001000001000001000001
=Mutex_time_out#d2cc71d8 32891de5 32768 10dd8010dd8000007201148070f680ffa1800000013f5280
=Mutex_time_out#f905efe5 32891de5 262144 10dd8010dd8000000101148070f67fffa17f0000013f5280
=Mutex_uncount_hold#c5060b8f 00000000 131072 000080
=Mutex_unlock#a3fb99fd 284afc8b 16777216 10dd80011280af2001cad90110dd01253e01000201253e01000101000201000101000101000180abc3806e577e70f674ffa174000001d2607ec93b0100027e10dd0110dd0110dd0110dd017d970100027e00010100017e00017e000080000001
=Mutex_unlock#c567fac2 284afc8b 1048576 10dd80011280af2001cad90110dd01253e01000201253e01000101000201000101000101000180abc3806e577f70f678ffa178000001d2607fc93b0100027f10dd0110dd0110dd0110dd017d970100027f00010100017f00017f000080000001
=Mutex_waiter_count#b8c0c37e 00000000 16777216 000080
@./task
=Task_inheriting#8c1c81b1 59304aae 16777216 10dd80000001000080
=Task_inheriting#a7c8d5e4 59304aae 1048576 10dd80000001000080
=Task_new#02974122 00000000 8192 000080
=Task_new#b35f7412 00000000 8192 000080
=Task_waiting_for#64284f7a ecd0f881 1048576 10dd8010dd80253e80000280000073000080
=Task_waiting_for#6a05164f ecd0f881 33554432 10dd8010dd80253e7e00028000007e00007e
=Task_waits_for#3dead55f e9188d56 2097152 10dd8010dd7d253e75000280fcdf80000067
=Task_waits_for#ba9acfcd e9188d56 33554432 10dd8010dd7f253e7b000280fcdf7f00007b
@./wait_queue
=WaitQueue_clusters#c2fbba06 00000000 33554432 000080
=WaitQueue_pop#a3269dd2 81b4fe21 16777216 10dd8000007eabc37e6e577ec93b7900017d091f7e00010100027e00017e0f787eb2f97e6f947e000001000001
=WaitQueue_pop#c5308e78 81b4fe21 1048576 10dd8000007babc37f6e577fc93b7d00017d091f7f00010100027f00017f0f787fb2f97f6f947f000001000001
=WaitQueue_push#92db74d9 612b49fe 8388608 93d680355b8086b980c93b7c00017f63808086b980c93b760001806380806f9480000001000001000001000001
=WaitQueue_push#94a2a5e0 612b49fe 1048576 93d680355b8086b980c93b7e00017e63808086b980c93b7c00017f6380806f9480000001000001000001000001
=WaitQueue_remove#7db3a2ab 18a7ec09 1048576 dbb580dbe980744080818f80c93b7ecad98000017564d680b13680c93b7fcad98000017d64d680b78280000001000001000001000001
=WaitQueue_remove#cca12b16 18a7ec09 8388608 dbb580dbe980744080818f80c93b7fcad98000017664d680b13680c93b80cad98000017e64d680b78280000001000001000001000001
@./workload
=Machine_cluster_of#fe77d34a 46b1633f 8192 1ebf80
=Machine_cores#bb77bbfb ef9f6dd7 16384 656380
