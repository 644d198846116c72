test "only a path under /dev or /sys is printed to" {
  expect is_printed_to(
    each("/dev/stdout", "/dev/fd/3", "//dev/./stderr", "/dev/shmem", "/sys/eeprom")
  )
  expect not is_printed_to(
    each("", "dev/stdout", "./dev/a", "/device/a", "/home/dev/a", "/dev/../a")
  )
  expect not is_printed_to(each("/dev/shm/a", "/dev//./shm/a"))
}
