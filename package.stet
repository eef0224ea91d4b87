stet 55 sha384:26ddffcae810c9e652173bd82c143449b901fbec22662ef3d37be99e9c436ea6b13803723d2f2c6d0cbd96cded67af8a

// All that this program may access.
limits src/main.stet
  may listen on ($HOST or 127.0.0.1):($PORT or 8080)
  may connect to $DATABASE_URL

  // One module reaches the tables. It needs db.unchecked to lock a device, which has no owner.
  only src/records may use server/tables, server/db_group
  only src/records may use db.unchecked, members_sql.member_names

  // An admin may close or reopen another admin's account, which the library's own rule refuses.
  only src/technicians may use members.allowed_by_app

  // An admin chose each account's name, so one that's an email address needs no confirming.
  only src/technicians may use members_sql.any_by_name
  nobody may use other opt-outs
