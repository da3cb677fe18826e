import ./samples { verdicts }

test "a chat with unread messages is still an interruption" {
  expect verdicts([
    "09:00,window,Figma,Acme",
    "09:10,window,Safari,(3) WhatsApp",
    "09:25,window,Figma,Acme",
    "10:00,idle,,",
  ])[1] == :apart(:interruption)
}

test "a cover that she's making for a site isn't a visit to it" {
  expect verdicts([
    "09:00,window,Photoshop,heron - Facebook - cover.psd",
    "09:05,save,Photoshop,Acme/heron - Facebook - cover.psd",
    "09:10,window,Slack,random",
    "09:11,window,Photoshop,heron - Facebook - cover.psd",
    "10:00,idle,,",
  ])[2] == :assigned("Acme", :same_file)
}
