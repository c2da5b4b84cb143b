const board = Addr.v4(0x0a00_0001)

expect parse("kernel") == Target { name: "kernel" }
expect parse("//boot/Kernel/") == Target { name: "boot/Kernel/" }
expect parse("/kernel@10.0.0.1") == Target { name: "kernel", board }
expect parse("kernel@::ffff:10.0.0.1") == Target { name: "kernel", board }
expect parse("kernel@fe80::1") == Target { name: "kernel", board: :v6(0xfe80 << 48, 1) }
expect parse("uart@1000.dtbo") == Target { name: "uart@1000.dtbo" }
expect parse("uart@1000.dtbo@10.0.0.1") == Target { name: "uart@1000.dtbo", board }
expect parse("kernel@10.0.0.256") == Target { name: "kernel@10.0.0.256" }
expect address_of(net.fake_sender([10, 0, 0, 1], 2000)) == board
