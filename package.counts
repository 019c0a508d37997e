@./agenda
=Agenda_cancel#3965b5c1 4f99c18e 131072 2a3280
=Agenda_earliest#9c85ca4c cbb3154d 131072 cacd80
=Agenda_set#91b9a9fa f1831548 262144 3e23801b74876daf87000183000186dbd387cacd80
@./bench/kernel
=Kernel_act#b2591ce7 c89c94ea 33554432 89788041637e585b7e00017e030a7a000080000001
=Kernel_expire#d0c4142b f714203d 2097152 4de08084f27baf207b599b7b10dd01253e013e807b15837b00007b000001000001000080
=Kernel_poll_a_spinner#0a0260bc bbc02101 33554432 abc3805c3f80514c80b7c17faf207f599b7f10dd01253e0143af7f000001000001000080000056
=Kernel_release#1065a1da c1e7be3a 16777216 9e6580a17780af2080a85180585b7eabc380cf357db2a97e00007e000001000001
=Kernel_request#5f26a72f d067ca80 16777216 abc380f0ea804e747ec54980af2080f22480000001000001
=Kernel_wake#5fbe5464 a2cd7a5f 8388608 5aaf80af2080599b8010dd7e253e7e30fd80000001000001
=run#3ec494f8 0a802c97 1 0d2f801b749b3a349b0001801b748c25c18c43af801b749b25c19b0001801b748ce8fb8c00018a64e08abb348c0001801b74b2faedb2d15ab1585bb0585bb04aa9b2e8c4aa0001b2000080
@./bench/workloads
=any_hold#818e4b1e c938dc93 524288 3e8080585b80000080
=any_lock#ca13a845 b29a103d 524288 3e80802a327e2a327e
=mixed#4056addb ade17bdf 2 1181801b748c28508c0001801b749903f499000080
=request#d2726771 9053e837 524288 3e80802a3279000080
=script_body#939c4833 3ca371d5 8192 0001801b748c55f58c585b85cd498c6b3485acbb8c585b7e00018c000080
@./program
=Compiler_add#7fae1961 00000000 1048576 000080
=Compiler_add_operand#2a33f46e bc83eb4c 131072 b11e80
=Compiler_add_repeat#e7f132fd c0a0f503 8192 abc380f5788010dd80cb1001000101585b0100000143af801b7484c64183000080000001
=Compiler_add_section#c30a6dbf ad7329c3 524288 abc3801b7480585b805c250100028000000110dd8000018000017982518043af79abc3801b7480f0808000010110dd801af97930fd80000001000001
=Compiler_add_steps#37e10fac 14460536 524288 0001801b7484000683585b82ba8a72abc380000180000001abc379000179000001abc374000174bb3483000001000001000080
=Compiler_add_work#5da9278e 28a29576 1048576 10dd80469e80cbef801b7472ba8a72000172000080
=Compiler_compile#c185ac3f 6f62fd25 8192 abc38030fd80000001
=Instruction_new#fde018ef d63ee1eb 1048576 11c080
=Program_pass_pause#dd5074e0 321a88db 32768 7b4580
=Program_return_to_unlock#661c2559 78e9e6fb 131072 70f680b78280000001
=Program_run_local#b9e264a4 068f359e 131072 fa6f807b457e68a27ef12a7eb7827e00000111d378
=Program_skip_section#f004aabb b1c21735 32768 c3f6802b3780000001
=Program_timeout#04c77b23 705c6064 2097152 fa6f80acdd78000080
=compile#9c58c9cd 5665cc5d 2 585b801b748cabc38c000001dead8c0001801b7499d15a99000101abc39900019900010110dd99bb349900010100018010dd80000080000001
@./report
=LockReport_cells#2f183199 6acc9598 128 c93b801b7487c641862a3280
@./simulator
=SimulatedLock_new#b76b8a10 784fe107 128 9f7f8095b88000010110dd8010dd80000101dfb48095b88000010110dd800001800001019f7f8095b88000010110dd80000180000101000080000001
=Simulation_act#8b0c9a67 836a839b 1048576 000480abc36300016300000100027dc0d47d00017d2e4a7d0001017c147d10dd7d00017d000101af207dabc37d00017d00010164d66a000101bb346a10dd6aba356a1b7470d4d4705a3d6a00010110dd7d00017d00000156b87f8e3f7f00017f000080000001000001000001
=Simulation_cancel_timer#bc5cab6c 59460d69 131072 8251809ca480000080
=Simulation_cut_spell#f78b457f f5b1b984 65536 5c0e8084b980f0808000010110dd80db23801b7486d4d486000080000001000001
=Simulation_dispatch#dfebdc77 b5f4877d 65536 4de080abc380000180000001672f791b747fd4d47f000179000080
=Simulation_fire_timer#8decd85d 7f1e4d82 65536 d15a80000001c2f8806d5a7e9e0e74585b7eabc380000080000001
=Simulation_hand_over#0b0839cc 95d67784 1048576 c59980c180801e0280585b7876de8072777e84b97ef0807e00010110dd7e51627eabc37e00017e000001a08c601b7465d4d46500016000017e000001000001abc37e00017ed26080cad9800001802e4a800001017c148010dd80000180000101af2080000180c93b741b747648bd740001742e4a740001017c147410dd74000174000101af207444e773585b71000174c93b74000180000177af207a5fd479000177000180514c81abc37e00017e000001000080000001000001000001
=Simulation_inherit#88f841a5 bb626758 1048576 b61c8000018010dd8000017e00017e10dd8000017300018070f680000101bb348010dd80e1268064d98000000100010110dd809a438054c880477e809e0e018153801b7486d4d4860001802ca669000101bb346910dd69bb17691b746fd4d46f00016900010110dd80000080000001000001
=Simulation_into_report#a5a3feae 9f55f7e7 2 0001801b7499abc399fc7201bb349910dd800001801b748f4dbe8fe6aa801b748a22738a0001801b748cc5698c000080000001
=Simulation_new#9bec36bd 99bac88b 2 abc380dbd3801b74972273970001801b7499e332990001801b748cdeaf8cbb348c000001b29980000001
=Simulation_record#8bae347b 1b12364b 8388608 000280000101000080
=Simulation_resume#182e5e32 6a56aa64 524288 e66080cad977585b76c81b700000700000016e5780b7c180af2080599b8010dd65253e65825180000080000001000001000001abc376000076000001
=Simulation_resume_work#f128d212 8d184a04 131072 b66b8054c881477e819e0e7e8153801b7486d4d4860001802ca670000101bb347010dd70bb17701b7476d4d47500017000010110dd80000080000001
=Simulation_run_to_end#2ea8ba87 aa89e8dc 2 0001804479ab0e3aab3568ab6b93aa585ba1cad9aaabc3a60001a6000101b365a9ca22a90001a910dda90001a30001a810dda90001a00001a970f6a9000101bb34a910dda9e126a964d9a900000100010110dda9461ca9d905a90002a9b996a91b74afd4d4ae0001a90001a10002a90001a9cad9a14e7401c549a1af20a1ea96a154c8a1477ea19e0e018153a11b74a7d4d4a70001a12ca696000101bb349610dd96bb17961b749cd4d49b00019600010110dda10001a100010100000100010110ddaa0001aa000101000001cd34a73323a7a177a7af20a7bd81a7abc3a60001a600010187a7a73898a754c8a7477ea79e0e9e8153a71b74add4d4ac0001a72ca69b000101bb349b10dd9bbb179b1b74a1d4d4a100019b00010110dda70001a700010110dda70001a700010100000100000100000168309fabc39d00019d000101cd349d5b559c00019c0001010db49900019900019d00019f0001a70001ab00010110ddab0001ab00010110dda5abc39f00019f00010110dda5d333a484b9a4f080a400010110dda40001a4000001000001abc3a50001a500010110ddab0001ab000001a3b89fabc39f00019f0001ab000001000080
=Simulation_set_timer#e60a8cc2 ab7a79f3 131072 f36f80
=Simulation_sleep#5fd00f2d 0a06f0a0 1048576 4de080000080000001
=Simulation_start#a49c637c 321d7092 8192 c0d480abc3760001760000019e0e80000080
=Simulation_start_slice#007edee6 efe26d0b 1048576 cd1b80
=Simulation_start_spell#b89dc499 8ac1f186 1048576 c0d480000180cb1080f0807f00027c00017c6776807d9701000280dafb80000101bb348010dd80000180b2de801b7486d4d486000080000001000001
=Simulation_switch_in#d034e79b fbf0c0d4 1048576 c3f280000101bb348010dd80d635800002806e578010dd80abc37e00007e0000011b747eea077e10dd7ecad97e00017e2e4a7e0001017c147e10dd7e00017e000101af207e10dd7e6e577e00017ef05c7e00017ecb107ef0807e000201000101585b7e00000100000100027ec93b7e00027eabc37e00007e000001000171a08c711b7477d4d477000071abc379000079000001000001
=Simulation_switch_out#cf7127f0 071ff928 1048576 5e988010dd800001735de07577b474c93b7370f680000101bb348010dd806e57801b7480672f801b7486d4d485000180a08c781b747ed4d47e000178000080000001
=Simulation_time_out#fd4e68e7 a869cbed 32768 b7c180af2080599b8010dd01253e013e8080997b80f1c180000001000001000001000001
=Simulation_undo_booking#9e82be29 42fdbdf5 131072 aa4f804e7401c54980af2080aa9c801b7486d4d486000080000001
=Simulation_wait#9689c6c4 414ae9b9 1048576 6e57804e7480c54980af208049d48010dd79825101000001000001585b79abc380000080000001000001
=Simulation_wake#b45264d5 321ae99e 1048576 5c3f807a9880631680b8e880000080000001485d751b747bd4d47b000075baeb77000072
=run#8d4d02e4 6aa62fb3 2 abc3800001801b7499deaf99bb3499000001abc380abc380000080000001000001000001
@./spinning
=average_with#dbdec24a b4a2925b 16777216 96c88095b86f10dd80bc338000005e
=should_spin#0d59e3df fd0a7e0d 33554432 96c880136b800001017c148010dd80000180000101af20801b747f00007f00007c
=time_to_cutoff#768bed87 5256f8e2 1048576 69be80
@./spinsleep
=Mutex_clusters#750ffff0 4f99c18e 33554432 2a3280
=Mutex_lock#7a132868 8fa326bb 16777216 10dd8000007ed1a27ec93b01f5787e6e577e00017ef05c7e00017ecb107ef0807e0002010001013e807e10dd78a85201c93b01cad901000101000101c93b7810dd7e10dd7ec93b7100017e759c7ec93b7e00007e000001000001
=Mutex_lock#e65c9c5b 8fa326bb 1048576 10dd8000007cd1a27fc93b01f5787f6e577f00017ff05c7f00017fcb107ff0807e00027b00017b3e807f10dd7ca85201c93b01cad901000101000101c93b7c10dd7e10dd7ec93b7400017e759c7ec93b7e00007f000001000001
=Mutex_lock_term#7a132868 2bcbf840 16777216 909d80af2080ce3280000001
=Mutex_lock_term#e65c9c5b 2bcbf840 1048576 909d80af2080ce3280000001
=Mutex_most_overtaken#32f23499 00000000 1048576 000080
=Mutex_next_to_wake#c64476a0 e3981b20 8388608 abc38010dd806e5780000180718880000180cb1080f080800002010001013e808087007ec93b7ecad97e0001013f527e00007e000001000001000079
=Mutex_next_to_wake#d528fc1b e3981b20 1048576 abc38010dd7f6e577f00017f71887f00017fcb107ff0807600027f00017f3e807f87007dc93b7dcad97d0001013f527d00007d00000100000100007c
=Mutex_poll#07d952be c1962adc 33554432 10dd8010dd8010dd7b00010100017b00007bcad97fc93b7f45887f6e577f00017ff05c7f00017fcb107ff0807f0002010001013e807f10dd7f870001c93b01cad901000101000101c93b7f10dd7510dd75c93b63000175759c75c93b7500007f000001000001
=Mutex_poll#5ecc2c71 c1962adc 524288 10dd8010dd8010dd66000101000166000066cad980c93b804588806e5780000180f05c80000180cb1080f0807e00027e00017e3e808010dd7e870001c93b01cad901000101000101c93b7e10dd7e10dd7ec93b7500017e759c7ec93b7e000080000001000001
=Mutex_time_out#d2cc71d8 e5436cab 32768 10dd8010dd80000001011480870080c93b80cad980000180000180000080
=Mutex_time_out#f905efe5 e5436cab 262144 10dd8010dd8000000101148087007fc93b7fcad97f00017f00017f000080
=Mutex_uncount_hold#c5060b8f 00000000 131072 000080
=Mutex_unlock#a3fb99fd 5578e30e 16777216 10dd808a1b806e577e87007ac93b7acad97a00017a00017a00017e000080000001
=Mutex_unlock#c567fac2 5578e30e 1048576 10dd808a1b806e577f87007dc93b7dcad97d00017d00017d00017f000080000001
=Mutex_waiter_count#b8c0c37e 00000000 16777216 000080
@./task
=Chain_first#c0e4065f c4aa7cc0 16777216 10dd800000783f5280
=Chain_starts_with#20942cb4 7b963a6b 8388608 4f9980
=Task_new#02974122 00000000 8192 000080
=Task_new#b35f7412 00000000 8192 000080
=Task_waiting_for#64284f7a 59304aae 1048576 10dd80000080000001
=Task_waiting_for#6a05164f 59304aae 33554432 10dd8000007e00007e
=Task_waits_for#3dead55f bfa6bee5 524288 10dd80000065fcdf80
=Task_waits_for#ba9acfcd bfa6bee5 33554432 10dd8000007bfcdf7f
@./wait_queue
=WaitQueue_clusters#c2fbba06 00000000 33554432 000080
=WaitQueue_pop#a3269dd2 624ac8f7 16777216 10dd8000007eabc37e6e577ec93b7900017deef47e60fa7e6f947e000001000001
=WaitQueue_pop#c5308e78 624ac8f7 1048576 10dd8000007cabc37f6e577fc93b7d00017eeef47f60fa7f6f947f000001000001
=WaitQueue_push#92db74d9 5f338b0a 8388608 93d680780680c93b7b00017fd40e80c93b76000180ebfa80b78280000001000001
=WaitQueue_push#94a2a5e0 5f338b0a 1048576 93d680780680c93b7e00017ed40e80c93b7c00017febfa80b78280000001000001
=WaitQueue_remove#7db3a2ab e8a5404d 1048576 dbb580dbe98097ab80c93b7ecad980000176251580c93b7fcad98000017d70f680b78280000001000001
=WaitQueue_remove#cca12b16 e8a5404d 8388608 dbb580dbe98097ab80c93b7fcad980000176251580c93b80cad98000017e70f680b78280000001000001
@./workload
=Machine_cluster_of#fe77d34a 46b1633f 8192 1ebf80
=Machine_cores#bb77bbfb ef9f6dd7 16384 656380
